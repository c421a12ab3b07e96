// Reads the offers in a distributor's reply. README.md describes the format.
import json { Json }
import web
import ./offers { Offer }
import ./troubles { Trouble }

// Each entry and each offer is read separately, so that a bad one doesn't spoil its batch.
data Reply is Json { currency: Text, offers: json.RawJson }

// What a distributor said about one part. `flaws` says why each of its other offers was left out.
pub data Answer { offers: List<Offer> = [], flaws: List<Text> = [] }

fn Answer.add_entry(edit self, entry: json.RawJson) {
  if entry.text() == "null" { return }
  listed = entry.decode<List<json.RawJson>>() catch _ {
    return @flaws.push("it isn't a list of offers")
  }

  for raw in listed {
    offer = raw.decode<Offer>() catch e {
      @flaws.push("{e}")
      continue
    }

    @offers.push(offer)
  }
}

fn Reply.answers_for(self, parts: [Text]) -> List<Answer> {
  // Decoding a Map would refuse the whole reply if it named a part twice.
  top_level = json.Options { max_depth: 1, keep_deeper_raw: true, allow_duplicates: true }
  entries = json.parse_with(@offers.text(), top_level)
  var answers = Map<Text, Answer>()
  for entry in entries.root().entries() {
    answers.get_or_insert(entry.name, Answer {}).add_entry(entry.value.raw())
  }

  parts.map(part => answers.get(part) else Answer {})
}

// Returns an answer for each of these parts, in order. Offers for other parts are ignored, since
// nobody has approved them.
pub fn read(response: web.Response, parts: [Text]) -> List<Answer> fails Trouble {
  claim if succeeds { result.size == parts.size }

  reply = response.parse_json<Reply>() catch _ { fail Trouble.unreadable }
  if reply.currency != "CNY" { fail Trouble.other_currency }
  reply.answers_for(parts) catch _ { fail Trouble.unreadable }
}
