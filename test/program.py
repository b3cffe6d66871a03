# Runs the built program, $PROGRAM, on a theme, and takes its report apart.
import dataclasses
import json
import os
import subprocess


@dataclasses.dataclass
class Run:
    exit_code: int
    report: str
    seconds: float  # Processor time, which a busy machine doesn't add to.

    def tables(self):
        """Returns the first heading of each table, and the words in each of its rows."""
        tables = [map(str.split, table.splitlines()) for table in self.report.split("\n\n")[:-1]]
        return [(headings[0], rows) for headings, *rows in tables]

    def rows_under(self, heading):
        return dict(self.tables()).get(heading, [])

    def headings(self):
        return [heading for heading, _ in self.tables()]

    def changed_colors(self):
        return self.rows_under("color")

    def combinations(self):
        return self.rows_under("result")

    def reasons(self):
        rows = self.rows_under("control")
        return {(control, state): " ".join(words) for control, state, *words in rows}

    def verdict(self):
        return self.report.split("\n\n")[-1].strip()


def run(command, theme, *options, timeout=60):
    with open("theme.json", "w") as file:
        json.dump(theme, file)
    arguments = [os.environ["PROGRAM"], command, "theme.json", *options]
    start = os.times().children_user
    process = subprocess.run(arguments, stdout=subprocess.PIPE, text=True, timeout=timeout)
    return Run(process.returncode, process.stdout, os.times().children_user - start)
