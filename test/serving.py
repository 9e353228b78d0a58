"""Starts the built server for a script, and calls it as the head guide."""
import http.cookiejar
import json
import os
import subprocess
import tarfile
import time
import urllib.error
import urllib.request
import uuid

cookies = http.cookiejar.CookieJar()
browser = urllib.request.build_opener(urllib.request.ProxyHandler({}), urllib.request.HTTPCookieProcessor(cookies))


def call(export, **arguments):
    headers = {
        "Content-Type": "application/json",
        "Idempotency-Key": str(uuid.uuid4()),
        "Origin": os.environ["URL"],
    }
    address = f"{os.environ['URL']}/_calls/{export}"
    request = urllib.request.Request(address, json.dumps(arguments).encode(), headers)
    with browser.open(request, timeout=30) as reply:
        return json.loads(reply.read() or "null")


def refusal(export, **arguments):
    try:
        call(export, **arguments)
    except urllib.error.HTTPError as error:
        return json.load(error)["message"]


def plan_of(traverse):
    return call("traverses/get", id=traverse)["plan"]


def wait_for_server():
    for _ in range(300):
        try:
            return browser.open(f"{os.environ['URL']}/healthz", timeout=5).close()
        except OSError:
            time.sleep(0.1)
    raise SystemExit("the server didn't start")


def restore(archive_name):
    """Unpacks data that an earlier release saved, for the server to start on."""
    os.mkdir("data", 0o700)
    with tarfile.open(os.path.join(os.path.dirname(__file__), archive_name)) as archive:
        for member in archive:
            with open(os.path.join("data", member.name), "wb") as saved:
                saved.write(archive.extractfile(member).read())


def run(script):
    settings = {"ADMIN_EMAIL": "head@example.com", "ADMIN_PASSWORD": "a-password"}
    with open("server.log", "w") as log:
        server = subprocess.Popen([os.environ["PROGRAM"]], env=os.environ | settings, stdout=log, stderr=log)
        try:
            wait_for_server()
            call("account/sign_in", email="head@example.com", password="a-password")
            script()
        finally:
            server.terminate()
            server.wait()
