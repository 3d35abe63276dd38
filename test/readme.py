#!/usr/bin/env python3
# Pastes README.md's examples in order into one shell, against an empty archive.
import json
import pathlib
import re
import subprocess

from client import PORT, start

README = (pathlib.Path(__file__).parent.parent / "README.md").read_text()
EXAMPLES = re.findall(r"^```sh\n(.*?)^```", README, re.MULTILINE | re.DOTALL)


def paste(examples):
    """Returns what each example prints, and the status of its last command."""
    script = "".join(each + 'echo "<status $?>"\n' for each in examples).replace(":8080", f":{PORT}")
    shell = subprocess.run(["bash"], input=script, capture_output=True, text=True, timeout=60)
    assert shell.stderr == "", shell.stderr
    results = re.findall(r"(.*?)<status (\d+)>\n", shell.stdout, re.DOTALL)
    assert len(results) == len(examples), "an example closed the shell"
    return [(output, int(status)) for output, status in results]


def check_is_promised(text, output):
    assert f"`{text}`" in README and text in output, output


server = start(PORT)
try:
    results = paste(EXAMPLES)
finally:
    server.kill()

(joined, stored, compared, thresholds, gate, renamed), statuses = zip(*results)
assert statuses == (0, 0, 0, 0, 1, 0), statuses
assert joined == thresholds == "", (joined, thresholds)
assert re.fullmatch(r'(\{"ids":\["[^"]+"\]\}){2}', stored), stored
[pair] = json.loads(compared)["items"]
assert (pair["status"], pair["canary"]["release"], pair["baseline"]["release"]) == ("paired", "v2", "v1"), pair
check_is_promised('{"figure":"p99","baseline":200,"canary":250,"change":50,"percent":25}', compared)
check_is_promised("Stopping the rollout: fail", gate)
check_is_promised('{"renamed":1}', renamed)
