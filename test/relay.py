#!/usr/bin/env python3
"""Has the built server mail an invitation through a relay that needs STARTTLS and a login."""
import base64
import email
import socket
import ssl
import subprocess

from built_server import ANN, LOG, MANAGER, call, log_in, serving

USER, PASSWORD = "planner@example.com", "has:colon@and-at"


def make_certificate(name, subject, *options):
    command = f"openssl req -x509 -newkey rsa:2048 -nodes -keyout {name}.key -out {name}.pem"
    subprocess.run([*command.split(), "-subj", subject, *options], check=True, capture_output=True)


def answer(stream, expected, reply):
    line = stream.readline().decode()
    assert line.startswith(expected), (expected, line)
    stream.write(f"{reply}\r\n".encode())
    stream.flush()


def receive_mail(listener):
    plain, _ = listener.accept()
    plain.settimeout(60)
    plain.sendall(b"220 relay\r\n")
    with plain.makefile("rwb") as stream:
        answer(stream, "EHLO", "250-relay\r\n250 STARTTLS")
        answer(stream, "STARTTLS", "220 ready")

    context = ssl.SSLContext(ssl.PROTOCOL_TLS_SERVER)
    context.load_cert_chain("relay.pem", "relay.key")
    login = base64.b64encode(f"\0{USER}\0{PASSWORD}".encode()).decode()
    with context.wrap_socket(plain, server_side=True) as secure, secure.makefile("rwb") as stream:
        answer(stream, "EHLO", "250-relay\r\n250 AUTH PLAIN")
        answer(stream, f"AUTH PLAIN {login}\r\n", "235 ok")
        answer(stream, "MAIL FROM:<facility@example.com>", "250 ok")
        answer(stream, "RCPT TO:<ann@example.com>", "250 ok")
        answer(stream, "DATA", "354 go on")
        message = b""
        while (line := stream.readline()) != b".\r\n":
            assert line, "the mail was cut short"
            message += line.removeprefix(b".")
        stream.write(b"250 ok\r\n")

    return email.message_from_bytes(message).get_payload(decode=True).decode()


make_certificate("authority", "/CN=facility")
make_certificate(
    "relay",
    "/CN=localhost",
    *("-CA", "authority.pem", "-CAkey", "authority.key"),
    *("-addext", "subjectAltName=DNS:localhost", "-addext", "basicConstraints=CA:FALSE"),
)

listener = socket.create_server(("127.0.0.1", 0))
listener.settimeout(60)
with serving(
    SMTP=f"localhost:{listener.getsockname()[1]}",
    SMTP_LOGIN=f"{USER}:{PASSWORD}@localhost",
    SSL_CERT_FILE="authority.pem",
):
    call("/users", {"email": ANN["email"]}, log_in(MANAGER))
    code = receive_mail(listener).split()[-1]
    call("/password", {"code": code, "password": ANN["password"]})
    log_in(ANN)

printed = LOG.read_text()
assert code not in printed and PASSWORD not in printed
