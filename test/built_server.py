"""What the scripts share: starting the built server, and calling it as the page would."""
import contextlib
import http.client
import json
import os
import subprocess
import time
import uuid

PORT = int(os.environ["PORT"])
PASSWORD = "a-long-password"


def wait_for(find):
    deadline = time.monotonic() + 60
    while not (found := find()):
        assert time.monotonic() < deadline, "the server took too long"
        time.sleep(0.05)
    return found


class Person:
    cookie = ""

    def call(self, export, expected_status=200, **arguments):
        connection = http.client.HTTPConnection("127.0.0.1", PORT, timeout=60)
        headers = {
            "Content-Type": "application/json",
            "Cookie": self.cookie,
            "Idempotency-Key": uuid.uuid4().hex,
            "Origin": f"http://127.0.0.1:{PORT}",
        }
        connection.request("POST", f"/_calls/{export}", json.dumps(arguments), headers)
        reply = connection.getresponse()
        body = reply.read()
        connection.close()
        assert reply.status == expected_status, (export, reply.status, body)
        self.cookie = (reply.getheader("Set-Cookie") or self.cookie).split(";")[0]
        return json.loads(body or "null")


def is_serving():
    try:
        connection = http.client.HTTPConnection("127.0.0.1", PORT, timeout=5)
        connection.request("GET", "/healthz")
        return connection.getresponse().status == 200
    except OSError:
        return False


def signed_in(email):
    person = Person()
    person.call("account/sign_in", email=email, password=PASSWORD)
    return person


@contextlib.contextmanager
def serving(folder):
    """Runs the server on the data in `folder`, and gives the path of its log."""
    settings = {
        "ADMIN_EMAIL": "admin@example.com",
        "ADMIN_PASSWORD": PASSWORD,
        "DATA": f"{folder}/data",
        "SMTP": "log",
    }
    with open(f"{folder}/log", "w") as log:
        server = subprocess.Popen(
            [os.environ["PROGRAM"]], env=os.environ | settings, stdout=log, stderr=log
        )
        try:
            wait_for(is_serving)
            yield log.name
        finally:
            server.terminate()
            server.wait()
