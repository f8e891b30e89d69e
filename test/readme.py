#!/usr/bin/env python3
"""Runs README.md's example, and compares each command's output with what the page shows."""
import pathlib, re, subprocess

readme = (pathlib.Path(__file__).parent.parent / "README.md").read_text()


def blocks(language):
    return re.findall(rf"^```{language}\n(.*?)^```$", readme, re.MULTILINE | re.DOTALL)


def output_of(commands):
    script = f'witness() {{ "$PROGRAM" "$@"; }}\n{commands}'
    return subprocess.run(["sh", "-ec", script], check=True, stdout=subprocess.PIPE, text=True).stdout


def without_time_of_issue(text):
    """The digest goes too, since it covers that time."""
    return re.sub(r"^(Issued|SHA-256 of the lines above): .*", r"\1", text, flags=re.MULTILINE)


[setup] = [block for block in blocks("sh") if block.startswith("mkdir -p court/checks")]
assert output_of(setup) == ""

examples = re.split(r"^\$ ", "".join(blocks("console")), flags=re.MULTILINE)[1:]
assert examples
for example in examples:
    command, shown = example.split("\n", 1)
    printed = output_of(command)
    assert without_time_of_issue(printed) == without_time_of_issue(shown), (command, printed)
