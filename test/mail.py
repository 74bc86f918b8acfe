#!/usr/bin/env python3
"""Sends claims with the built program, a real editor and a relay on the loopback address."""
import csv
import datetime
import decimal
import email
import email.policy
import json
import os
import shutil
import socket
import subprocess
import threading
from pathlib import Path

PROGRAM = os.environ["PROGRAM"]
PORT = int(os.environ["PORT"])
EXAMPLE = Path(__file__).resolve().parent.parent / "example"
LEDGER = Path("books/ledger.json")
CHARTERER = "Meridian Oil Trading Ltd <claims@meridian.example>"
ENVIRONMENT = {
    "PATH": os.environ["PATH"],
    "TMPDIR": os.getcwd(),
    "DEMURRAGE_LEDGER": "books",
    "DEMURRAGE_FROM": "clerk@fjord.example",
    "SMTP": f"127.0.0.1:{PORT}",
    "EDITOR": "echo 'P.S. Reviewed.' >>",
}

listener = socket.create_server(("127.0.0.1", PORT))
listener.settimeout(60)


def last_outcome():
    return json.loads(LEDGER.read_text())["attempts"][-1]["outcome"]


def relay_one_mail(final_reply, seen):
    """Takes one mail. With no final reply, it hangs up once it has all of it."""
    connection, _ = listener.accept()
    connection.settimeout(60)
    with connection, connection.makefile("rb") as lines:
        seen["outcome on connecting"] = last_outcome()
        connection.sendall(b"220 relay\r\n")
        seen["recipients"] = []
        while (line := lines.readline()) not in (b"DATA\r\n", b""):
            if line.startswith(b"RCPT"):
                seen["recipients"].append(line)
            connection.sendall(b"250 ok\r\n")
        connection.sendall(b"354 go on\r\n")
        data = []
        while (line := lines.readline()) not in (b".\r\n", b""):
            data.append(line.removeprefix(b"."))
        seen["data"] = b"".join(data)
        if final_reply:
            connection.sendall(final_reply + b"\r\n")


def run(exit_code, *arguments):
    ran = subprocess.run(
        [PROGRAM, *arguments], env=ENVIRONMENT, input=b"y\n", capture_output=True, timeout=100
    )
    assert ran.returncode == exit_code, (arguments, ran.returncode, ran.stderr)
    return ran.stdout


def send(folder, final_reply, exit_code, outcome):
    seen = {}
    relay = threading.Thread(target=relay_one_mail, args=(final_reply, seen), daemon=True)
    relay.start()
    run(exit_code, "send", folder)
    relay.join()
    assert seen["outcome on connecting"] == "unconfirmed"
    assert last_outcome() == outcome

    mail = email.message_from_bytes(seen["data"], policy=email.policy.default)
    assert [mail.get_all(name) for name in ("To", "Cc", "Bcc")] == [[CHARTERER], None, None]
    assert seen["recipients"] == [b"RCPT TO:<claims@meridian.example>\r\n"]
    assert mail.get_body().get_content().rstrip().endswith("P.S. Reviewed.")
    attached = {part.get_filename(): part.get_payload(decode=True) for part in mail.iter_attachments()}
    expected = {path.name: path.read_bytes() for path in Path(folder, "documents").iterdir()}
    assert attached == {"demurrage-time-sheet.txt": run(0, "sheet", folder), **expected}

    # The subject, the letter, the time sheet and the ledger all give one amount.
    attempt = json.loads(LEDGER.read_text(), parse_float=decimal.Decimal)["attempts"][-1]
    amount = f"{attempt['currency']} {attempt['amount']:,.2f}"
    assert mail["Subject"].endswith(f", {amount}")
    for text in mail.get_body().get_content(), attached["demurrage-time-sheet.txt"].decode():
        assert f"Demurrage due      {amount}" in text.splitlines()
    assert mail["Message-ID"] == f"<{attempt['message_id']}>"
    assert attempt["attachments"] == list(attached)


def make_voyage(folder):
    """Copies the example, moved in time so that discharge was completed ten days ago."""
    shutil.copytree(EXAMPLE, folder)
    charter = Path(folder, "charter.json")
    charter.write_text(charter.read_text().replace("12/26", folder))

    shift = datetime.date.today() - datetime.date(2026, 12, 27) - datetime.timedelta(days=10)
    facts = Path(folder, "facts.csv")
    header, *rows = csv.reader(facts.read_text().splitlines())
    for row in rows:
        row[2:] = [f"{datetime.date.fromisoformat(at[:10]) + shift}{at[10:]}" if at else "" for at in row[2:]]
    facts.write_text("".join(",".join(row) + "\n" for row in [header, *rows]))
    return rows


os.mkdir("books")
run(0, "start-ledger", "books")

# A mail that the relay turns down at the very end can be sent again, but only until it's taken.
make_voyage("a1")
Path("a1/documents/protest på kaia.pdf").write_bytes(bytes(range(256)) + b"\r\n.\r\n")
send("a1", b"451 try later", 3, "not_sent")
send("a1", b"421 shutting down", 3, "not_sent")
send("a1", b"552 too large", 3, "not_sent")
send("a1", b"554 it looks like spam", 3, "not_sent")
send("a1", b"250 taken", 0, "sent")
run(1, "send", "a1")

# A relay that hangs up, or whose answer makes no sense, may have delivered it.
for folder, final_reply in [("b1", None), ("b2", b"pardon?"), ("b3", b"354 go on"), ("b4", b"250-ta")]:
    make_voyage(folder)
    send(folder, final_reply, 4, "unconfirmed")
    run(1, "send", folder)

# Any reply that begins with 2 is a success (RFC 5321, 4.2), even one that isn't defined.
make_voyage("c1")
send("c1", b"299 odd", 0, "sent")
run(1, "send", "c1")

# Far more than any office has: 20,000 earlier claims, 6,000 delays, 6,000 moments and 30 MB of scans.
book = json.loads(LEDGER.read_text())
book["attempts"] += [{**book["attempts"][4], "voyage": f"old {number}"} for number in range(20_000)]
LEDGER.write_text(json.dumps(book))

rows = make_voyage("large")
start = datetime.datetime.fromisoformat(rows[0][2])
with open("large/facts.csv", "a") as facts:
    for minute in range(3_000):
        at = start + datetime.timedelta(minutes=minute)
        cause = "awaiting cargo" if minute % 3 else "bad weather"
        facts.write(f"Ras Tanura,{cause},{at},{at + datetime.timedelta(minutes=1)}\n")
    commenced = datetime.datetime.fromisoformat(next(row[2] for row in rows if row[:2] == ["Rotterdam", "all fast"]))
    facts.write(f"Rotterdam,discharge commenced,{commenced},\n")
    for count in range(3_000):
        at = commenced + datetime.timedelta(minutes=count % 500 * 3)
        cause = "swell" if count % 2 else "shore stoppage"
        facts.write(f"Rotterdam,{cause},{at},{at + datetime.timedelta(minutes=1)}\n")
    for count in range(6_000):
        facts.write(f"Rotterdam,gauged {count},{commenced - datetime.timedelta(minutes=count // 2)},\n")
charter = json.loads(Path("large/charter.json").read_text())
charter["laytime"]["half_time"] = [{"cause": "swell", "also_in_laytime": True}]
charter["laytime"]["pumping"] = {"hours": 12, "excused": ["shore stoppage"]}
Path("large/charter.json").write_text(json.dumps(charter))
sheet = run(0, "sheet", "large")
assert b"excepted: slow pumping" in sheet and b"half laytime: swell" in sheet
listed = [int(line.split()[2]) for line in sheet.splitlines() if line.startswith(b"Event: gauged")]
assert listed == sorted(range(6_000), key=lambda count: -(count // 2))
Path("large/documents/printed.txt").write_bytes(sheet)
Path("large/documents/scans.pdf").write_bytes(os.urandom(30_000_000))
send("large", b"250 taken", 0, "sent")
assert len(run(0, "ledger").splitlines()) == 1 + 10 + 20_000 + 1
run(0, "settle", "6", "not-sent")
run(0, "check", "b1")
run(1, "start-ledger", "books")

# Without the ledger, nothing goes.
LEDGER.rename("moved.json")
run(2, "send", "a1")
assert not LEDGER.exists()
