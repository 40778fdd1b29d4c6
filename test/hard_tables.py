"""Nine tables of clinics whose releases are very hard to search.

Few reviews come near the search's limit. These tables were found by changing merges at random, and
keeping each change that made the last review search for longer.
"""

# Each line has a table's rows, its columns and its merges.
NINE = """
condition region diabetes+heart+cancer Ashford+Brightwater+Caldmoor+Dunmere
region condition Brightwater+Dunmere+Skerry Fernvale+Holm asthma+cancer+epilepsy
region condition Brightwater+Caldmoor+Dunmere asthma+diabetes+heart+epilepsy arthritis+cancer
condition region asthma+heart diabetes+cancer Brightwater+Fernvale+Holm Dunmere+Skerry
region visits Brightwater+Caldmoor
condition region asthma+diabetes+heart+arthritis cancer+epilepsy Ashford+Brightwater+Caldmoor+Fernvale+Skerry
region condition Ashford+Brightwater Caldmoor+Dunmere+Fernvale+Skerry asthma+arthritis+epilepsy
condition region asthma+cancer heart+arthritis Brightwater+Dunmere+Fernvale+Holm
region visits
""".strip().splitlines()


def create(ann, table, line):
    rows, columns, *groups = line.split()
    ann.run(f"NEW {table} clinics {rows} {columns}")
    for group in groups:
        ann.run(f"MERGE {table} {group.replace('+', ' ')}")


def release(ann, table, line):
    """Returns its download."""
    create(ann, table, line)
    ann.run(f"APPROVE {table} {ann.run(f'REVIEW {table}')[0].split()[-3]}")
    return ann.run(f"DOWNLOAD {table}")
