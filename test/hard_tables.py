"""Nine tables of clinics whose releases are very hard to search.

Few reviews come near the search's limit. These tables were found by changing merges at random, and
keeping each change that made the last review search for longer.
"""
from desk import all_merged

# Each line is a layout for Session.create.
NINE = """
clinics condition region diabetes+heart+cancer Ashford+Brightwater+Caldmoor+Dunmere
clinics region condition Brightwater+Dunmere+Skerry Fernvale+Holm asthma+cancer+epilepsy
clinics region condition Brightwater+Caldmoor+Dunmere asthma+diabetes+heart+epilepsy arthritis+cancer
clinics condition region asthma+heart diabetes+cancer Brightwater+Fernvale+Holm Dunmere+Skerry
clinics region visits Brightwater+Caldmoor
clinics condition region asthma+diabetes+heart+arthritis cancer+epilepsy Ashford+Brightwater+Caldmoor+Fernvale+Skerry
clinics region condition Ashford+Brightwater Caldmoor+Dunmere+Fernvale+Skerry asthma+arthritis+epilepsy
clinics condition region asthma+cancer heart+arthritis Brightwater+Dunmere+Fernvale+Holm
clinics region visits
""".strip().splitlines()

NAMES = "bcdefghia"  # one letter for each table


def release_grand_total(ann):
    """All nine show this count, so it has to pass however hard they are to search."""
    download = ann.release("z", all_merged("region", "condition"))
    assert [line.split(",")[1:] for line in download[1:]] == [["2018", "2018"]] * 2
