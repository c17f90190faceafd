"""Plays the sensors and the panel of demo/site.json, for ten minutes. Pump P1 has lost its prime."""
import http.server
import json
import sys
import threading
import time


class Building:
    def __init__(self, tanks, flows):
        self.cistern = 20000.0
        self.tanks = tanks  # Litres, by name.
        self.flows = flows  # What each pump really moves, in litres per hour.
        self.job = None  # The pump and the tank of the latest run.
        self.lease_end = 0.0
        self.starts = []
        self.now = time.monotonic()
        self.lock = threading.Lock()

    def is_running(self):
        return time.monotonic() < self.lease_end

    def catch_up(self):
        was, self.now = self.now, time.monotonic()
        if was < self.lease_end:
            pump, tank = self.job
            moved = self.flows[pump] * (min(self.now, self.lease_end) - was) / 3600
            self.cistern -= moved
            self.tanks[tank] += moved
        for name, litres in self.tanks.items():
            self.tanks[name] = max(litres - 100 * (self.now - was) / 3600, 0)

    def level(self, sensor):
        return self.cistern if sensor == "cistern" else list(self.tanks.values())[int(sensor)]

    def obey(self, order, body):
        """Returns whether the order was followed."""
        if order == "stop":
            self.lease_end = 0.0
            return True
        job = (body["pump"], body["tank"])
        if order == "start" and not self.is_running():
            self.job = job
            self.starts.append(job)
        elif not (order == "keep" and self.is_running() and job == self.job):
            return False
        self.lease_end = self.now + body["seconds"]
        return True


def serve(building, port):
    class Handler(http.server.BaseHTTPRequestHandler):
        protocol_version = "HTTP/1.1"

        def do_GET(self):
            with building.lock:
                building.catch_up()
                litres = building.level(self.path.removeprefix("/levels/"))
            self.reply(200, {"litres": litres})

        def do_POST(self):
            body = self.rfile.read(int(self.headers.get("Content-Length", 0)))
            with building.lock:
                building.catch_up()
                is_done = building.obey(self.path.removeprefix("/panel/"), json.loads(body or "{}"))
            self.reply(200 if is_done else 409, {})

        def reply(self, status, value):
            body = json.dumps(value).encode()
            self.send_response(status)
            self.send_header("Content-Length", str(len(body)))
            self.end_headers()
            self.wfile.write(body)

        def log_message(self, *_):
            pass

    class Server(http.server.ThreadingHTTPServer):
        request_queue_size = 512

        def handle_error(self, request, address):
            if not isinstance(sys.exc_info()[1], ConnectionError):  # A keeper may end mid-call.
                super().handle_error(request, address)

    server = Server(("127.0.0.1", port), Handler)
    threading.Thread(target=server.serve_forever, daemon=True).start()


def demo_building():
    return Building({"Ipê": 700.0, "Jatobá": 750.0}, {"P1": 0, "P2": 12000})


if __name__ == "__main__":
    serve(demo_building(), 8700)
    time.sleep(600)
