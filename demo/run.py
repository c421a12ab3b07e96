#!/usr/bin/env python3
"""Usage: demo/run.py PROGRAM ARGUMENTS...

Runs the program against two made-up distributors on this machine, which stop when it ends.
"""
import contextlib
import datetime
import http.server
import json
import os
import subprocess
import sys
import threading


def offer(sku, packaging, multiple, stock, lead_days, prices, minimum=1):
    breaks = [{"quantity": quantity, "unit_price": price} for quantity, price in prices.items()]
    return {"sku": sku, "packaging": packaging, "minimum": minimum, "multiple": multiple,
            "stock": stock, "lead_days": lead_days, "prices": breaks}


CATALOG_A = {
    "STM32G030F6P6": [offer("A-101", "tube", 1, 8000, 2, {1: 4.6, 100: 3.9, 1000: 3.2})],
    "AMS1117-3.3": [offer("A-102", "loose", 5, 3000, 2, {5: 0.62, 150: 0.38})],
    "RC0402-10K": [offer("A-103", "loose", 100, 50000, 2, {100: 0.012}),
                   offer("A-104", "reel", 10000, 900000, 2, {10000: 0.0031})],
    "CL05B104": [offer("A-105", "loose", 100, 40000, 2, {100: 0.02, 1000: 0.011})],
    "SHT40-AD1B": [offer("A-106", "loose", 1, 900, 2, {1: 11.5, 100: 9.8})],
    "JST-SH4": [offer("A-107", "bag", 10, 30000, 4, {10: 0.85, 500: 0.6})],
}
CATALOG_B = {
    "STM32G030F6P6": [offer("B-201", "reel", 2500, 50000, 7, {2500: 2.75})],
    "LM1117-3.3": [offer("B-202", "loose", 1, 20000, 5, {1: 0.7, 1000: 0.31}, minimum=50)],
    "0402WGF1002": [offer("B-203", "reel", 10000, 500000, 5, {10000: 0.0028})],
    "CL05B104": [offer("B-204", "reel", 10000, 700000, 5, {10000: 0.0052})],
    "SHT40-AD1B": [offer("B-205", "loose", 1, 25000, 21, {1: 10.9, 1000: 7.9}, minimum=500)],
}


class Distributor(http.server.BaseHTTPRequestHandler):
    def do_POST(self):
        parts = json.loads(self.rfile.read(int(self.headers["Content-Length"])))["parts"]
        expiry = datetime.datetime.now(datetime.timezone.utc) + datetime.timedelta(hours=4)
        offers = {part: [{**terms, "expires_at": expiry.isoformat()}
                         for terms in self.server.catalog.get(part, [])] for part in parts}
        body = json.dumps({"currency": "CNY", "offers": offers}).encode()
        self.send_response(200)
        self.send_header("Content-Length", str(len(body)))
        self.end_headers()
        self.wfile.write(body)

    def log_message(self, *_):
        pass


@contextlib.contextmanager
def distributors(catalog_a=CATALOG_A, catalog_b=CATALOG_B):
    """Serves the catalogs, and yields an environment that points the program at them."""
    environment, servers = dict(os.environ), []
    for name, catalog in [("A", catalog_a), ("B", catalog_b)]:
        server = http.server.HTTPServer(("127.0.0.1", 0), Distributor)
        server.catalog = catalog
        threading.Thread(target=server.serve_forever, daemon=True).start()
        servers.append(server)
        environment[f"DISTRIBUTOR_{name}_URL"] = f"http://127.0.0.1:{server.server_port}"
        environment[f"DISTRIBUTOR_{name}_TOKEN"] = "placeholder-token"
    try:
        yield environment
    finally:
        for server in servers:
            server.shutdown()
            server.server_close()


if __name__ == "__main__":
    if len(sys.argv) < 2:
        sys.exit(__doc__)
    with distributors() as environment:
        sys.exit(subprocess.run(sys.argv[1:], env=environment).returncode)
