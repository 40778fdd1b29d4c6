#!/usr/bin/env python3
"""Opens data that the desk saved before its reviews allowed for bounds across tables.

It was written by the build of commit a2fdecf, and has these tables:
  care    clinics by region and condition. Edition 1 merges diabetes and epilepsy, and with edition 2
          it gives away Holm/epilepsy and Skerry/diabetes.
  again   the same as that edition 2. Review 3 is waiting.
  travel  commuting by region and mode. Edition 1 merges bus, walk and cycle. Review 5 of the detail
          is waiting, and hides too little.
  homes   housing by region and age, released. Review 7 of a merge is waiting, and is safe.
"""
from desk import Session, reset_data, running_desk, shut_down

reset_data("1_before_bounds")
with running_desk() as server:
    ann = Session(signs_in=True)
    assert "Holm,x,12,6,x,x,x,x" in ann.run("DOWNLOAD care 2")

    # Its releases have shares with no new review, and those keep a hidden total hidden.
    shares = [" ".join(line.split()) for line in Session().run("SHARES care 2")]
    assert "Ashford 41.3 23.4 10.7 15.7 6.2 2.8 100.0" in shares
    assert "Holm x x x x x x x" in shares

    # A waiting review is approved only if it's safe.
    assert ann.status("APPROVE again 3") == "exposed"
    assert ann.status("APPROVE travel 5") == "stale"
    assert len(ann.run("RELEASES")) == 4
    assert ann.run("APPROVE homes 7") == ["released homes edition 2"]
    assert ann.run("DRAFT travel")[0].endswith("(review 8 awaits approval)")
    ann.run("APPROVE travel 8")
    assert "Skerry,x,x,x,x,x,36" in ann.run("DOWNLOAD travel")

    # What's been given away stops only the tables that have it.
    assert ann.status("REVIEW again") == "exposed"
    ann.run("NEW merged clinics region condition")
    ann.run("MERGE merged Ashford Holm")
    ann.run("MERGE merged Brightwater Skerry")
    assert ann.status("REVIEW merged") == "exposed"  # Brightwater+Skerry/diabetes is known too.
    for number, dimensions in enumerate(["condition visits", "region visits"], start=9):
        ann.run(f"PICK again {dimensions}")
        ann.run("REVIEW again")
        ann.run(f"APPROVE again {number}")

    shut_down(server)
