#!/usr/bin/env python3
"""Opens data that the desk saved before its reviews protected the counts that are merged away.

There are two desks that the build of commit 1473c1b wrote. Each has the tables one, two and
three, of clinics by region and condition, which together show that Fernvale/epilepsy is small.
  released  All three are released.
  waiting   Review 3, of three, is waiting. So is review 6, of c, which is safe. Review 5, of b, was
            overtaken by the release of a.
"""
from desk import Session, all_merged, reset_data, running_desk

DOWNLOADS = {
    "one": """
        region,asthma+epilepsy,diabetes,heart,arthritis,cancer,Total
        Ashford,406,215,98,144,57,920
        Brightwater,162,121,73,57,26,439
        Caldmoor,153,57,59,30,34,333
        Dunmere+Skerry,79,66,29,17,19,210
        Fernvale,24,18,17,x,x,76
        Holm,11,12,6,x,x,40
        Total,835,489,282,266,146,2018""",
    "two": """
        region,asthma+diabetes+heart+cancer+epilepsy,arthritis,Total
        Ashford,776,144,920
        Brightwater,382,57,439
        Caldmoor,303,30,333
        Dunmere+Holm,223,x,x
        Fernvale,x,x,76
        Skerry,x,x,x
        Total,1752,266,2018""",
    "three": """
        region,asthma,diabetes,heart,arthritis+epilepsy,cancer,Total
        Ashford,380,215,98,170,57,920
        Brightwater,142,121,73,77,26,439
        Caldmoor,140,57,59,43,34,333
        Dunmere+Holm,79,x,35,32,x,x
        Fernvale+Skerry,23,x,17,15,x,x
        Total,764,489,282,337,146,2018""",
}

reset_data("2_before_merged_away/released")
with running_desk():
    ann = Session(signs_in=True)
    for name, lines in DOWNLOADS.items():
        assert ann.run(f"DOWNLOAD {name}") == lines.split()

    # The count that they've given away doesn't stop a table that doesn't have it.
    ann.create("all", all_merged("region", "visits"))
    ann.run("REVIEW all")
    ann.run("APPROVE all 4")
    assert ann.run("DOWNLOAD all")[-1] == "Total,2018,2018"

reset_data("2_before_merged_away/waiting")
with running_desk():
    ann = Session(signs_in=True)

    # A waiting review is approved only if it's safe.
    status = ann.status("APPROVE three 3")
    assert status == "stale", status
    assert ann.status("DOWNLOAD three") == "unreleased"
    assert ann.run("DRAFT three")[0].endswith("(review 7 awaits approval)")
    ann.run("APPROVE three 7")
    assert "Fernvale+Skerry,23,x,17,x,x,x" in ann.run("DOWNLOAD three")
    assert ann.run("APPROVE c 6") == ["released c edition 1"]

    # A void review isn't said to await approval.
    assert ann.run("TABLES")[1].endswith("region by tenure     needs review")
    assert ann.run("DRAFT b")[0].endswith("(needs review)")
    assert ann.status("APPROVE b 5") == "overtaken"
