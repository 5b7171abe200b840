#!/usr/bin/env python3
# Runs the built server against a relay with real TLS and a login. The relay gives each of its
# answers after it has read the whole email, which the scenes' fake relay can't do.
import json, os, shutil, socket, ssl, subprocess, sys, threading, time, urllib.request

if not shutil.which("openssl"):
    with open(os.environ["SKIP_FILE"], "w") as skip:
        skip.write("openssl isn't installed")
    sys.exit(0)

TOKEN = "a-token-for-the-script"

# Each artist, the relay's answer to their email (or none), and the status that should follow.
CASES = {
    "deferred": (b"451 4.7.1 try later", "waiting"),
    "refused": (b"554 5.6.0 bad content", "failed"),
    "accepted": (b"250 ok", "sent"),
    "unanswered": (None, "unconfirmed"),
}

received = []


def make_certificates():
    with open("extensions", "w") as extensions:
        extensions.write("subjectAltName=DNS:localhost\nextendedKeyUsage=serverAuth\n")
    for arguments in [
        "req -x509 -newkey rsa:2048 -nodes -keyout ca.key -out ca.pem -subj /CN=ca -days 2",
        "req -newkey rsa:2048 -nodes -keyout relay.key -out relay.csr -subj /CN=localhost",
        "x509 -req -in relay.csr -CA ca.pem -CAkey ca.key -CAcreateserial -days 2"
        " -extfile extensions -out relay.pem",
    ]:
        subprocess.run(["openssl", *arguments.split()], check=True, capture_output=True)


def converse(connection, tls):
    lines, artist = connection.makefile("rb"), None
    connection.sendall(b"220 relay\r\n")
    while (line := lines.readline()) and not line.startswith(b"QUIT"):
        answer = b"250 ok"
        if line.startswith(b"STARTTLS"):
            connection.sendall(b"220 go on\r\n")
            connection = tls.wrap_socket(connection, server_side=True)
            lines = connection.makefile("rb")
            continue
        if line.startswith(b"EHLO"):
            answer = b"250-relay\r\n250-STARTTLS\r\n250 AUTH PLAIN"
        elif line.startswith(b"AUTH"):
            answer = b"235 ok"
        elif line.startswith(b"RCPT"):
            artist = line.decode().split("<")[1].split("@")[0]
        elif line.startswith(b"DATA"):
            connection.sendall(b"354 go on\r\n")
            if b".\r\n" not in lines:  # This reads up to the line that ends the email.
                break
            received.append(artist)
            answer = CASES[artist][0]
            if answer is None:
                break
        connection.sendall(answer + b"\r\n")
    lines.close()
    connection.close()


def serve(listener):
    tls = ssl.SSLContext(ssl.PROTOCOL_TLS_SERVER)
    tls.load_cert_chain("relay.pem", "relay.key")
    while True:
        threading.Thread(target=converse, args=(listener.accept()[0], tls), daemon=True).start()


def call(path, body=None):
    headers = {"authorization": f"Bearer {TOKEN}", "content-type": "application/json"}
    data = None if body is None else json.dumps(body).encode()
    request = urllib.request.Request(os.environ["URL"] + path, data, headers)
    return json.load(urllib.request.urlopen(request, timeout=30))


def check(artist, expected):
    details = {"title": "Héron", "artist": artist, "email": f"{artist}@example.com"}
    path = "/pieces/" + call("/pieces", {**details, "coats": 1, "volume_ml": 5})["id"]
    call(path + "/dips", {})
    deadline = time.monotonic() + 30
    while artist not in received or call(path)["emails"][0]["status"] != expected:
        assert time.monotonic() < deadline, f"the {artist} email never became {expected}"
        time.sleep(0.05)


make_certificates()
listener = socket.create_server(("127.0.0.1", 0))
threading.Thread(target=serve, args=(listener,), daemon=True).start()
settings = {
    "STAFF_TOKENS": f"sam:{TOKEN}",
    "SMTP": f"localhost:{listener.getsockname()[1]}",
    "SMTP_LOGIN": "studio:secret@localhost",
    "MAIL_FROM": "studio@foundry.example",
    "SSL_CERT_FILE": os.path.abspath("ca.pem"),
}

server = subprocess.Popen([os.environ["PROGRAM"]], env={**os.environ, **settings}, stdout=subprocess.PIPE)
try:
    server.stdout.readline()
    for artist, (_, expected) in CASES.items():
        check(artist, expected)
    time.sleep(3)  # A job that had failed would be tried again by now.
    assert received == list(CASES), received
finally:
    server.terminate()
    server.wait()
