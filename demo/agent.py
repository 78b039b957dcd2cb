"""A pretend agent, for trying the reconciler: python3 demo/agent.py NAME PORT [SERVICE...]

It keeps to the protocol in README.md, but its copies are only entries in memory. Copies of
any SERVICE that's named never come up.
"""
import json
import sys
import uuid
from http.server import BaseHTTPRequestHandler, HTTPServer

name, port, stuck = sys.argv[1], int(sys.argv[2]), sys.argv[3:]
copies = {}
ticket = None


def report():
    global ticket
    ticket = uuid.uuid4().hex
    return 200, {"host": name, "ticket": ticket, "copies": list(copies.values())}


def obey(orders):
    if orders["ticket"] != ticket:
        return 409, {}
    for copy_id in orders["stop"]:
        copies.pop(copy_id, None)
    for copy in orders["start"]:
        state = "starting" if copy["service"] in stuck else "running"
        copies[copy["id"]] = {**copy, "state": state}
    return 200, {}


# The server takes one request at a time, so no report comes between a ticket's check and its orders.
class Handler(BaseHTTPRequestHandler):
    def do_POST(self):
        request = json.loads(self.rfile.read(int(self.headers["content-length"])))
        if self.path == "/report":
            status, answer = report()
        elif self.path == "/orders":
            status, answer = obey(request)
        else:
            status, answer = 404, {}

        body = json.dumps(answer).encode()
        try:
            self.send_response(status)
            self.send_header("content-type", "application/json")
            self.send_header("content-length", str(len(body)))
            self.send_header("connection", "close")
            self.end_headers()
            self.wfile.write(body)
        except ConnectionError:
            pass  # The reconciler has stopped waiting.

    def log_message(self, *_):
        pass


HTTPServer(("127.0.0.1", port), Handler).serve_forever()
