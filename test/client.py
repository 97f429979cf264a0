"""What the scripts here share: starting the built server, and calling it as the page would."""
import http.client, json, os, re, subprocess, time, uuid

PORT, PASSWORD = int(os.environ["PORT"]), "a-long-password"


def with_server(check):
    settings = {"ADMIN_EMAIL": "admin@example.com", "ADMIN_PASSWORD": PASSWORD, "SMTP": "log"}
    with open("server.log", "w") as log:
        server = subprocess.Popen([os.environ["PROGRAM"]], env={**os.environ, **settings},
                                  stdout=log, stderr=log)
        try:
            check()
        finally:
            server.terminate()
            server.wait()


def call(cookie, export, **arguments):
    """Returns the export's result, and any cookies that it sets."""
    connection = http.client.HTTPConnection("127.0.0.1", PORT, timeout=60)
    headers = {"content-type": "application/json", "cookie": cookie,
               "origin": f"http://127.0.0.1:{PORT}", "idempotency-key": str(uuid.uuid4())}
    connection.request("POST", f"/_calls/{export}", json.dumps(arguments), headers)
    reply = connection.getresponse()
    body = reply.read()
    assert reply.status == 200, (export, reply.status, body)
    cookies = [value.split(";")[0] for value in reply.headers.get_all("set-cookie") or []]
    return json.loads(body), "; ".join(cookies)


def eventually(attempt):
    for _ in range(300):
        try:
            return attempt()
        except (OSError, IndexError):
            time.sleep(0.1)
    return attempt()


def sign_in(name):
    return call("", "account/sign_in", email=f"{name}@example.com", password=PASSWORD)[1]


def two_testers():
    admin = eventually(lambda: sign_in("admin"))
    call(admin, "people/invite", name="Bo", email="bo@example.com", role="tester")
    code = eventually(lambda: re.findall(r"/reset#([\w.-]+)", open("server.log").read())[0])
    call("", "reset/set_password", code=code, password=PASSWORD)
    return admin, sign_in("bo")


def add_term(tester, category, name):
    return call(tester, "catalogue/add", category=category, wording={"name": name})[0]


def confirmed(author, tester, **form):
    """One writes an entry, and the other confirms it. Returns the confirmed version."""
    id = call(author, "writing/add", form=form)[0]
    call(tester, "reviews/confirm", seen={"id": id, "number": 1}, comment="")
    return {"id": id, "number": 2}
