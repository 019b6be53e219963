"""What the scripts share: the built server, and people who call it."""
import contextlib
import http.client
import json
import os
import re
import subprocess
import time
import uuid

PORT = int(os.environ["PORT"])
BLANK = {"description": "", "quantity": 1, "price": None, "is_left_off": False}


def wait_for(find):
    for _ in range(300):
        if found := find():
            return found
        time.sleep(0.1)
    raise TimeoutError(open("server.log").read()[-2000:])


def is_listening():
    try:
        http.client.HTTPConnection("127.0.0.1", PORT).connect()
        return True
    except ConnectionError:
        return False


def mailed_codes():
    return re.findall(r"\b\w{4}-\w{4}-\w{4}\b", open("server.log").read())


@contextlib.contextmanager
def running_server(program=None, **settings):
    program = program or os.environ["PROGRAM"]
    with open("server.log", "w") as log:
        settings = {**os.environ, "SMTP": "log", **settings}
        server = subprocess.Popen([program], env=settings, stdout=log, stderr=log)
        try:
            wait_for(is_listening)
            yield server
        finally:
            server.terminate()
            server.wait()


class Refused(Exception):
    pass


class Person:
    def __init__(self, name):
        self.cookie = ""
        form = {"name": name, "email": f"{name}@example.com", "password": "a-long-password"}
        earlier = len(mailed_codes())
        self.call("account/join", **form, code=None)
        self.call("account/join", **form, code=wait_for(lambda: mailed_codes()[earlier:])[0])

    def call(self, path, **arguments):
        connection = http.client.HTTPConnection("127.0.0.1", PORT, timeout=60)
        headers = {
            "Content-Type": "application/json",
            "Origin": f"http://127.0.0.1:{PORT}",
            "Idempotency-Key": str(uuid.uuid4()),
        }
        if self.cookie:
            headers["Cookie"] = self.cookie
        connection.request("POST", f"/_calls/{path}", json.dumps(arguments), headers)
        reply = connection.getresponse()
        body = reply.read()
        connection.close()
        if reply.status != 200:
            raise Refused(f"{path} {reply.status} {body.decode()}")
        self.cookie = (reply.getheader("Set-Cookie") or self.cookie).split(";")[0]
        return json.loads(body)

    def timed(self, path, **arguments):
        start = time.monotonic()
        result = self.call(path, **arguments)
        print(f"{path}: {time.monotonic() - start:.3f} s")
        return result

    def finish(self, house_id, room_id):
        mark = self.call("passes/current", house_id=house_id, room_id=room_id)["mark"]
        self.call("passes/finish", house_id=house_id, seen=mark)
