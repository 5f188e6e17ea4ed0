# A helper for the scripts that compare what searches cost.
import os, subprocess

PROGRAM = os.environ["PROGRAM"]


# Searches sky.fil. Returns the lines that it printed, the processor time, which other work hardly
# changes, and the memory.
def timed_search(*options):
    command = [PROGRAM, "search", "sky.fil", *options]
    child = subprocess.Popen(command, stdout=subprocess.PIPE, text=True)
    lines = child.stdout.read().splitlines()
    _, status, usage = os.wait4(child.pid, 0)
    assert status == 0, status
    return lines, usage.ru_utime + usage.ru_stime, usage.ru_maxrss


# The words of each row in the table, which follows the summary, a blank line and the headings.
def rows_of(lines):
    return [line.split() for line in lines[lines.index("") + 2 :]] if "" in lines else []
