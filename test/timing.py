"""What the scripts share for timing reports. They compare the server's CPU times on one machine, so a
slow or busy one passes too."""
import os

from built_server import get

DECEMBER_SHORTAGES = "/reports/shortages?first_day=2027-12-01&last_day=2027-12-31"


def skip_without_cpu_times():
    if not os.path.exists("/proc/self/stat"):
        with open(os.environ["SKIP_FILE"], "w") as skip:
            skip.write("it reads CPU times from /proc")
        raise SystemExit


def cpu_ticks(server):
    with open(f"/proc/{server.pid}/stat") as stat:
        fields = stat.read().rpartition(")")[2].split()
    return int(fields[11]) + int(fields[12])


def timed_report(server, path, tries=1):
    """Returns the report, and the least CPU time that it took."""
    times = []
    for _ in range(tries):
        began = cpu_ticks(server)
        report = get(path)
        times.append(cpu_ticks(server) - began)
    return report, min(times)


def check_slowdowns(companies, slowdown, limit):
    """`slowdown(company)` says how many times as long its report takes as some other. This prints all of
    those, and then fails if any is over the limit."""
    too_slow = 0
    for company in companies:
        times = slowdown(company)
        print(f"{times:5.1f} times as long: {company}", flush=True)
        too_slow += times > limit
    assert not too_slow, f"{too_slow} of {len(companies)} took over {limit} times as long"


def seeds(count):
    """The seeds for so many drawn companies. Set DRAWN to try more."""
    return range(int(os.environ.get("DRAWN", count)))
