"""Two in-memory services that follow API.md, for trying the command and for test/run.py.

`python3 demo/services.py` serves a small story on ports 8701 and 8702, for ten minutes.
"""
import datetime
import http.server
import json
import threading
import time
import urllib.parse

PAGE_SIZE = 1000


class Service:
    def __init__(self, token):
        self.token = token
        self.events = []
        self.contacts = {}
        self.order = []  # the contacts' addresses, for paging, with those that have been erased
        self.known = set()
        self.welcomed = []
        self.refused = set()  # the addresses whose writes it refuses
        self.history_reads = 0

    def record(self, address, kind, by="person", hours_ago=0, **fields):
        at = datetime.datetime.now(datetime.timezone.utc) - datetime.timedelta(hours=hours_ago)
        seq = len(self.events) + 1
        self.events.append(dict(seq=seq, at=at.isoformat(), by=by, address=address, type=kind, **fields))
        return seq

    def put(self, address, subscribed, topics):
        if address not in self.known:
            self.known.add(address)
            self.order.append(address)
        self.contacts[address] = dict(
            address=address, subscribed=subscribed, topics=topics, version=len(self.events))

    def join(self, address, topics, **how):
        signup = self.record(address, "signed_up", topics=topics, **how)
        self.record(address, "confirmed", signup_seq=signup, **how)
        self.put(address, True, topics)

    def leave(self, address, **how):
        self.record(address, "unsubscribed", **how)
        self.put(address, False, [])

    def drop(self, address, topic, **how):
        self.record(address, "topic_off", topic=topic, **how)
        contact = self.contacts[address]
        self.put(address, contact["subscribed"], [other for other in contact["topics"] if other != topic])

    def move(self, address, new_address, **how):
        contact = self.contacts[address]
        self.record(address, "address_changed", new_address=new_address, **how)
        self.put(new_address, contact["subscribed"], contact["topics"])
        self.put(address, False, [])

    def erase(self, address, **how):
        self.record(address, "erased", **how)
        self.contacts.pop(address, None)

    def subscribers(self):
        return {address: contact["topics"] for address, contact in self.contacts.items() if contact["subscribed"]}

    def get(self, path, query):
        if path == "/events":
            self.history_reads += 1
            after = int(query["after"])
            return 200, dict(last_seq=len(self.events), events=self.events[after:after + PAGE_SIZE])
        start = int(query.get("page", 0))
        end = start + PAGE_SIZE
        contacts = [self.contacts[address] for address in self.order[start:end] if address in self.contacts]
        return 200, dict(contacts=contacts, next=str(end) if end < len(self.order) else None)

    def post(self, path, body):
        address, by = body["address"], body["by"]
        if address in self.refused:
            return 422, {}
        if path == "/removals" and "topics" in body:
            for topic in body["topics"]:
                self.drop(address, topic, by=by)
        elif path == "/removals":
            self.leave(address, by=by)
        elif path == "/erasures":
            self.erase(address, by=by)
        elif body["if_version"] != self.contacts.get(address, {}).get("version"):
            return 409, {}
        elif path == "/subscriptions":
            self.join(address, body["topics"], by=by)
        else:
            self.record(address, "welcomed", by=by)
            self.welcomed.append(address)
        return 200, {}

    def serve(self, port):
        """Starts serving in the background, and returns the URL."""
        service = self

        class Handler(http.server.BaseHTTPRequestHandler):
            protocol_version = "HTTP/1.1"
            disable_nagle_algorithm = True

            def do_GET(self):
                url = urllib.parse.urlparse(self.path)
                self.answer(service.get, url.path, dict(urllib.parse.parse_qsl(url.query)))

            def do_POST(self):
                self.answer(service.post, self.path, json.loads(self.rfile.read(int(self.headers["Content-Length"]))))

            def answer(self, action, path, values):
                is_allowed = self.headers["Authorization"] == f"Bearer {service.token}"
                status, value = action(path, values) if is_allowed else (401, {})
                body = json.dumps(value).encode()
                self.send_response(status)
                self.send_header("Content-Length", str(len(body)))
                self.end_headers()
                self.wfile.write(body)

            def log_message(self, *_):
                pass

        server = http.server.ThreadingHTTPServer(("127.0.0.1", port), Handler)
        threading.Thread(target=server.serve_forever, daemon=True).start()
        return f"http://127.0.0.1:{port}"


def story():
    """Ann is new, Bob has left on the mailer, and Cy has moved on the landing page."""
    landing, mailer = Service("demo"), Service("demo")
    for address in ["bob@example.com", "cy@example.com"]:
        landing.join(address, ["news"], hours_ago=48)
        mailer.join(address, ["news"], by="staff", hours_ago=47)
    mailer.leave("bob@example.com", hours_ago=24)
    landing.move("cy@example.com", "cy@example.org", hours_ago=5)
    landing.join("ann@example.com", ["news", "offers"], hours_ago=1)
    return landing, mailer


if __name__ == "__main__":
    for service, port in zip(story(), [8701, 8702]):
        print(service.serve(port), flush=True)
    time.sleep(600)
