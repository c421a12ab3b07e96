// What a distributor did in place of answering, and how to say that to a buyer.
import web

// No case holds text, so the HTTP client's own messages can't reach a warning.
pub type Trouble =
  | status(u16)
  | long_wait(status: u16)
  | no_turn
  | unreachable
  | insecure
  | silent
  | hung_up
  | unfinished
  | too_large
  | unreadable
  | other_currency

fn status_text(status: u16) -> Text {
  match status {
    300..=399 => "it redirected the call ({status}), so check its address"
    401 | 403 => "it refused access ({status}), so check its token"
    404 | 405 | 410 => "it doesn't take such calls ({status}), so check its address"
    429 | 503 => "it was busy ({status})"
    500..=599 => "it had a fault ({status})"
    else => "it refused the call ({status})"
  }
}

pub Trouble is Shown {
  fn text(self) -> Text {
    match self {
      :status(status) => status_text(status)
      :long_wait(status) => "{status_text(status)} and asked for too long a wait"
      :no_turn => "its rate limit left no time to ask it"
      :unreachable => "it couldn't be reached, so check its address"
      :insecure => "it couldn't be reached securely, so check its address"
      :silent => "it didn't reply in time"
      :hung_up => "it broke off the call"
      :unfinished => "it didn't finish its reply"
      :too_large => "its reply was too large, so try a smaller batch size"
      :unreadable => "its reply couldn't be read as offers"
      :other_currency => "its prices aren't in CNY"
    }
  }
}

// Names the trouble with a call that didn't bring a whole, successful response.
pub fn Trouble.of(failed: web.SendResult) -> Trouble {
  if failed.status() is some(status) and status is not 200..=299 { return :status(status) }
  match failed {
    :truncated(_, _) => :unfinished
    :response(_) | :too_large(_, _) => :too_large
    :not_sent(:no_turn(_)) => :no_turn
    :not_sent(:untrusted(_) | :tls_mismatch | :needs_client_certificate) => :insecure
    :not_sent(_) | :invalid(_) => :unreachable
    :lost(_) => :hung_up
    :timed_out | :canceled(_) => :silent
  }
}
