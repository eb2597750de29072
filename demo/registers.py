"""Runs a command with two stand-in registers, which serve the rows of a CSV file until it ends.

    python3 demo/registers.py demo/island.csv tmp/main ARD --since 2026-10-01 --window 14
"""
import collections
import csv
import http.server
import json
import os
import subprocess
import sys
import threading
import urllib.parse

first_holdings = {}
reports = collections.defaultdict(list)
flocks = collections.defaultdict(set)


def add(row):
    register, flock = row.pop("register"), row.pop("flock")
    flocks[register, row["to"]].add(flock)
    if row["event"] == "first_kept":
        first_holdings[register, flock] = row["to"]
    else:
        flocks[register, row["from"]].add(flock)
        rest = {"some_stayed": json.loads(said)} if (said := row.pop("some_stayed")) else {}
        reports[register, flock].append({**row, "animals": int(row["animals"]), **rest})


class Registers(http.server.BaseHTTPRequestHandler):
    protocol_version = "HTTP/1.1"
    disable_nagle_algorithm = True

    def do_GET(self):
        url = urllib.parse.urlsplit(self.path)
        match url.path.split("/"), urllib.parse.parse_qsl(url.query):
            case ["", register, "moves"], [("flock", flock)]:
                first = first_holdings.get((register, flock))
                self.reply({"flock": flock, "first_holding": first, "reports": reports[register, flock]})
            case ["", register, "flocks"], [("holding", holding)]:
                self.reply({"holding": holding, "flocks": sorted(flocks[register, holding])})
            case _:
                self.send_error(404)

    def reply(self, value):
        body = json.dumps(value).encode()
        self.send_response(200)
        self.send_header("Content-Type", "application/json")
        self.send_header("Content-Length", str(len(body)))
        self.end_headers()
        self.wfile.write(body)

    def log_message(self, *_):
        pass


with open(sys.argv[1], newline="", encoding="utf-8") as file:
    for row in csv.DictReader(file):
        add(row)

server = http.server.ThreadingHTTPServer(("127.0.0.1", 0), Registers)
threading.Thread(target=server.serve_forever, daemon=True).start()
base = f"http://127.0.0.1:{server.server_port}"
urls = {"FARM_URL": f"{base}/farm", "MARKET_URL": f"{base}/market"}
sys.exit(subprocess.run(sys.argv[2:], env={**os.environ, **urls}).returncode)
