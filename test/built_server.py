"""Starts and calls the built server, for the scripts beside this."""
import json, os, pathlib, re, subprocess, tarfile, time, urllib.request

PASSWORD = "a-long-password"


def unpack_data(name):
    os.mkdir("data", 0o700)
    with tarfile.open(pathlib.Path(__file__).with_name(name)) as archive:
        archive.extractall("data")


def start():
    settings = {"ADMIN_EMAIL": "owner@example.com", "ADMIN_PASSWORD": PASSWORD, "SMTP": "log"}
    with open("log", "w") as log:
        return subprocess.Popen(
            [os.environ["PROGRAM"]], env=os.environ | settings, stdout=log, stderr=log
        )


def wait_for_log(pattern):
    for _ in range(600):
        with open("log") as log:
            if found := re.search(pattern, log.read(), re.S):
                return found
        time.sleep(0.05)
    raise TimeoutError(f"the log never showed {pattern}")


def new_client():
    opener = urllib.request.build_opener(urllib.request.HTTPCookieProcessor())

    def call(export, **arguments):
        request = urllib.request.Request(
            f"{os.environ['URL']}/_calls/{export}",
            json.dumps(arguments).encode(),
            {"content-type": "application/json"},
        )
        with opener.open(request, timeout=30) as reply:
            return json.loads(reply.read() or "null")

    return call


def join(name, called=None):
    customer, email = new_client(), f"{name}@example.com"
    customer("account/join", name=called or name, email=email, password=PASSWORD)
    code = wait_for_log(re.escape(email) + r'": "Your code to join"\n.*?mail: +(\S+)\n')[1]
    customer("account/join", name=called or name, email=email, password=PASSWORD, code=code)
    return customer


def total(order):
    """What an order costs, if each of its items is bought."""
    basket = order["basket"]
    return sum(line["outcome"]["bought"]["price"] for line in basket["lines"]) + basket.get("bag", 0)
