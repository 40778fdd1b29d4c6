#!/usr/bin/env python3
"""Opens data that the desk saved before tables had instructions.

It was written by the build of commit d228cfb, and has a table at each stage:
  homes   housing by region and tenure, with owned+other. It needs review.
  health  clinics by region and condition, with Holm+Skerry. Review 2 is waiting.
  travel  commuting by region and mode, with Holm+Skerry. It's released.
"""
from desk import Session, reset_data, running_desk

reset_data("3_before_instructions")
with running_desk():
    ann = Session(signs_in=True)
    assert ann.run("TABLES") == [
        "health  clinics, region by condition  review 2 awaits approval",
        "homes   housing, region by tenure     needs review",
        "travel  commuting, region by mode     edition 1, approved by ann",
    ]
    assert ann.run("DRAFT homes")[-1].split() == ["Total", "1367", "715", "475", "2557"]
    assert ann.run("APPROVE health 2") == ["released health edition 1"]
    assert ann.run("KEEP travel Holm ferry")[-1] == "keep: Holm+Skerry/ferry"
    assert ann.status("REVIEW travel") == "conflict"
    worksheet = ann.run("WITHHOLD homes Skerry other")
    assert worksheet[-1] == "withhold: Skerry/owned+other"

with running_desk():
    assert Session(signs_in=True).run("DRAFT homes") == worksheet
