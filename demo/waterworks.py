"""A pretend gateway on the loopback address, and a night that's over in seconds."""
import asyncio
import json
import os
import subprocess
import threading
import time
from contextlib import contextmanager
from datetime import datetime, timedelta, timezone
from pathlib import Path

demo_zones = json.loads(Path(__file__).with_name("config.json").read_text())["zones"]
demo_pace = {"step": 2, "poll_seconds": 0.05, "call_seconds": 0.3, "settle_seconds": 0.4, "stale_seconds": 0.5}


class Gateway:
    """Each zone has 8 m to spare at its full setting, and leaks in proportion to its pressure.

    Its valve makes up for nearly all of a step upstream.
    """

    def __init__(self, zones, port=0):
        self.zones = {zone["name"]: zone for zone in zones}
        self.valves = {zone["name"]: {"setting": zone["full"], "revision": 0} for zone in zones}
        loop = asyncio.new_event_loop()
        server = loop.run_until_complete(asyncio.start_server(self.serve, "127.0.0.1", port, backlog=4096))
        self.url = f"http://127.0.0.1:{server.sockets[0].getsockname()[1]}"
        threading.Thread(target=loop.run_forever, daemon=True).start()

    def trimmed(self, name):
        return self.zones[name]["full"] - self.valves[name]["setting"]

    def lost(self, name):
        return self.trimmed(name) + sum(self.lost(feeder) for feeder in self.zones[name].get("fed_by", [])) / 10

    def respond(self, path, body):
        name, *device = path.split("/")[2:]
        valve = self.valves[name]
        if device == ["gauge"]:
            pressure = self.zones[name]["minimum"] + 8 - self.lost(name)
            return 200, {"pressure": pressure, "flow": pressure / 7, "age_seconds": 0}
        if device == ["valve"]:
            return 200, valve

        command = json.loads(body)
        if device == ["valve", "lower"]:
            expiry = datetime.fromisoformat(command["expires_at"].replace("Z", "+00:00"))
            if command["if_revision"] != valve["revision"] or expiry < datetime.now(timezone.utc):
                return 409, {}
            valve["setting"] = command["to"]
        else:
            valve["setting"] = max(valve["setting"], command["to"])
        valve["revision"] += 1
        return 200, {}

    async def serve(self, reader, writer):
        try:
            while True:
                request, *lines = (await reader.readuntil(b"\r\n\r\n")).decode().strip().split("\r\n")
                headers = dict(line.lower().split(": ", 1) for line in lines)
                body = await reader.readexactly(int(headers.get("content-length", 0)))
                status, reply = self.respond(request.split()[1], body)
                text = json.dumps(reply)
                writer.write(f"HTTP/1.1 {status} -\r\ncontent-length: {len(text)}\r\n\r\n{text}".encode())
        except (asyncio.IncompleteReadError, ConnectionError):
            writer.close()


def write_config(folder, zones, pace):
    """Its night begins now, and lasts 25 seconds."""
    now = datetime.now(timezone.utc)
    seconds = {"trim_from": 0, "flow_from": 5, "flow_until": 20, "prepare_from": 20, "full_by": 25}
    night = {name: f"{now + timedelta(seconds=after):%H:%M:%S}" for name, after in seconds.items()}
    with open(f"{folder}/config.json", "w") as file:
        json.dump({"time_zone": "UTC", "zones": zones, "night": night, "pace": pace}, file)


@contextmanager
def short_night(program, folder, zones, pace, log=None):
    """Runs a keeper whose night begins now and lasts 25 seconds.

    Yields the gateway, the keeper's process, and a function that runs any other command.
    They all write their standard error to `log`.
    """
    write_config(folder, zones, pace)
    gateway = Gateway(zones)
    env = {**os.environ, "GATEWAY_URL": gateway.url}

    def command(*words):
        return subprocess.check_output([program, "--town", folder, *words], env=env, stderr=log, text=True, timeout=60)

    keeper = subprocess.Popen([program, "--town", folder, "run"], env=env, stderr=log)
    try:
        yield gateway, keeper, command
    finally:
        keeper.kill()
        keeper.wait()


def wait_for(what, test):
    deadline = time.monotonic() + 45
    while not test():
        assert time.monotonic() < deadline, f"gave up waiting for {what}"
        time.sleep(0.05)
