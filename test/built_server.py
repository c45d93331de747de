"""Starts and calls the built server, for the scripts beside this."""
import contextlib, json, os, pathlib, re, subprocess, tarfile, time, urllib.request

PASSWORD = "a-long-password"


class Server:
    def start(self):
        settings = {"ADMIN_EMAIL": address_of("owner"), "ADMIN_PASSWORD": PASSWORD, "SMTP": "log"}
        with open("log", "w") as log:
            self.process = subprocess.Popen(
                [os.environ["PROGRAM"]], env=os.environ | settings, stdout=log, stderr=log
            )
        try:
            wait_for_log("ready")
        except TimeoutError:
            self.kill()
            raise

    def kill(self):
        self.process.kill()
        self.process.wait()

    def restart(self):
        self.kill()
        self.start()


@contextlib.contextmanager
def running(saved_data=None):
    """Gives the server and its signed-in owner. `saved_data` is an archive in this folder."""
    if saved_data:
        os.mkdir("data", 0o700)
        with tarfile.open(pathlib.Path(__file__).with_name(saved_data)) as archive:
            archive.extractall("data")

    server = Server()
    server.start()
    try:
        yield server, signed_in("owner")
    finally:
        server.kill()


def wait_for_log(pattern):
    for _ in range(600):
        with open("log") as log:
            if found := re.search(pattern, log.read(), re.S):
                return found
        time.sleep(0.05)
    raise TimeoutError(f"the log never showed {pattern}")


def new_client():
    opener = urllib.request.build_opener(urllib.request.HTTPCookieProcessor())

    def call(export, **arguments):
        request = urllib.request.Request(
            f"{os.environ['URL']}/_calls/{export}",
            json.dumps(arguments).encode(),
            {"content-type": "application/json"},
        )
        with opener.open(request, timeout=30) as reply:
            return json.loads(reply.read() or "null")

    return call


def address_of(name):
    return f"{name}@example.com"


def signed_in(name):
    client = new_client()
    client("account/sign_in", email=address_of(name), password=PASSWORD)
    return client


def join(name, called=None):
    customer, email = new_client(), address_of(name)
    customer("account/join", name=called or name, email=email, password=PASSWORD)
    code = wait_for_log(re.escape(email) + r'": "Your code to join"\n.*?mail: +(\S+)\n')[1]
    customer("account/join", name=called or name, email=email, password=PASSWORD, code=code)
    return customer


def stock(shopkeeper, name, measure, unit, prices):
    """Adds a staple, and returns its id. `prices` has the price of each size."""
    naming = {"name": name, "picture": "other"}
    staple_id = shopkeeper("shelf/add_staple", naming=naming, measure=measure)
    for size, price in prices.items():
        shopkeeper("shelf/add_pack", id=staple_id, amount=str(size), unit=unit, price=price)
    return staple_id


def change_settings(owner, **changes):
    was = owner("shop/overview")["settings"]
    owner("shop/set_details", change={"was": was, "now": was | changes})


def total(order):
    outcomes = [line["outcome"] for line in order["basket"]["lines"]]
    for_items = sum(it["bought"]["price"] for it in outcomes if "bought" in it)
    return for_items + order["basket"].get("bag", 0)
