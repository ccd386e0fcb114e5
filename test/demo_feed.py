"""A feed in memory, for trying the command: python3 demo_feed.py PORT

It listens on the loopback address, takes any token, and stops after ten minutes.
"""
import json
import sys
import threading
import time
from http.server import BaseHTTPRequestHandler, HTTPServer

incidents = {}
notices = []


def publish(notice):
    notices.append(notice)
    if notice["type"] == "all_clear":
        del incidents[notice["id"]]
        return
    for absorbed in notice.get("absorbs", []):
        del incidents[absorbed]
    incidents[notice.get("id", len(notices))] = notice["details"]


class Feed(BaseHTTPRequestHandler):
    def do_GET(self):
        if self.path != "/incidents":
            return self.reply(404, {})
        live = [{"id": id, "details": details} for id, details in incidents.items()]
        self.reply(200, {"last_notice": len(notices), "incidents": live})

    def do_POST(self):
        if self.path != "/notices":
            return self.reply(404, {})
        body = json.loads(self.rfile.read(int(self.headers["content-length"])))
        if body["number"] != len(notices) + 1:
            return self.reply(409, {})
        publish(body["notice"])
        self.reply(201, {})

    def reply(self, status, value):
        body = json.dumps(value).encode()
        self.send_response(status)
        self.send_header("content-type", "application/json")
        self.send_header("content-length", str(len(body)))
        self.end_headers()
        self.wfile.write(body)

    def log_message(self, *_):
        pass


server = HTTPServer(("127.0.0.1", int(sys.argv[1])), Feed)
threading.Thread(target=server.serve_forever, daemon=True).start()
print("ready", flush=True)
time.sleep(600)
