// The made-up datasets that tables are built from.
//
// Saved tables refer to these, and a review works out from them what earlier releases gave away. So
// never change a dataset that's in use. Add another.

pub type Count = Int where 0 <= it <= 1_000_000_000

// Each dataset has three dimensions: the region and two others.
pub type DimensionId = Int where 0 <= it < 3

// No two categories of a dataset have the same name, and none has a space or a "+".
pub data Dimension { name: Text, categories: List<Text> } where are_plain_names(categories)

pub fn are_plain_names(names: [Text]) -> Bool {
  every at, name in names {
    not name.has('+') and every earlier in 0..at { names[earlier] != name }
  }
}

// The number of people who have one combination of categories, given by position in each dimension.
pub data Record { categories: [Size; 3], count: Count }

data Contents { dimensions: [Dimension; 3], combinations: List<Record>, records: List<Record> }
  where records == combinations.filter(record => record.count > 0)
    and every record in combinations {
      every at in 0..3 { record.categories[at] < dimensions[at].categories.size }
    }

pub table Dataset | about: Str {
  housing         | "Households, by the householder's age and tenure"
  commuting       | "Workers, by how they travel and when they start"
  clinics         | "Patients, by main condition and visits in the year"
}

pub fn Dataset.dimensions(self) -> [Dimension] { @contents().dimensions }

// Every combination of categories, even one that nobody has. These are confidential.
pub fn Dataset.combinations(self) -> [Record] {
  claim every record in result {
    every at in 0..3 { record.categories[at] < @dimensions()[at].categories.size }
  }

  @contents().combinations
}

pub spec fn Dataset.has_counts(self, counts: [Int]) -> Bool {
  counts.size == @combinations().size
    and every at, record in @combinations() { counts[at] == record.count }
}

// The combinations that somebody has. These are confidential too.
pub fn Dataset.records(self) -> [Record] {
  claim result == @combinations().filter(record => record.count > 0)

  @contents().records
}

fn Dataset.contents(self) -> read Contents {
  match self {
    :housing => housing
    :commuting => commuting
    :clinics => clinics
  }
}

pub fn Dataset.find_dimension(self, name: Str) -> DimensionId? {
  try @dimensions().find_where(dimension => dimension.name == name)
}

const region: Dimension = Dimension {
  name: "region",
  categories: ["Ashford", "Brightwater", "Caldmoor", "Dunmere", "Fernvale", "Holm", "Skerry"],
}

const housing: Contents = by_region(
  Dimension { name: "age", categories: ["under-25", "25-44", "45-64", "65-79", "80-up"] },
  Dimension { name: "tenure", categories: ["owned", "rented", "social", "other"] },
  [
    [[6, 67, 16, 20], [108, 114, 98, 23], [123, 99, 36, 11], [238, 42, 48, 11], [31, 7, 17, 11]],
    [[8, 42, 14, 17], [75, 98, 48, 7], [167, 36, 36, 6], [130, 18, 25, 6], [32, 4, 12, 6]],
    [[5, 16, 8, 8], [29, 38, 20, 4], [48, 12, 15, 3], [35, 10, 11, 3], [7, 3, 4, 3]],
    [[2, 10, 3, 4], [12, 29, 9, 4], [50, 15, 16, 1], [25, 6, 4, 1], [9, 1, 3, 2]],
    [[2, 6, 3, 2], [11, 12, 4, 1], [17, 6, 8, 2], [11, 2, 2, 0], [4, 0, 1, 1]],
    [[1, 3, 2, 0], [3, 5, 3, 0], [5, 6, 2, 0], [4, 1, 1, 0], [2, 0, 1, 0]],
    [[0, 1, 0, 0], [2, 4, 2, 0], [3, 2, 2, 0], [5, 0, 1, 0], [0, 0, 0, 0]],
  ],
)

const commuting: Contents = by_region(
  Dimension { name: "mode", categories: ["car", "bus", "walk", "cycle", "ferry"] },
  Dimension { name: "shift", categories: ["early", "day", "late"] },
  [
    [[229, 290, 226], [6, 138, 300], [18, 165, 67], [12, 47, 40], [0, 0, 0]],
    [[128, 149, 77], [3, 41, 99], [18, 59, 67], [12, 44, 9], [5, 8, 7]],
    [[33, 84, 55], [3, 72, 70], [10, 51, 24], [3, 14, 12], [0, 1, 0]],
    [[18, 71, 45], [2, 16, 28], [3, 24, 19], [2, 7, 2], [2, 6, 2]],
    [[12, 20, 14], [0, 11, 20], [3, 9, 7], [1, 7, 3], [1, 2, 1]],
    [[4, 14, 8], [0, 8, 12], [1, 5, 2], [1, 2, 0], [6, 11, 3]],
    [[2, 5, 2], [0, 3, 2], [0, 2, 2], [0, 1, 0], [7, 9, 1]],
  ],
)

const clinics: Contents = by_region(
  Dimension {
    name: "condition",
    categories: ["asthma", "diabetes", "heart", "arthritis", "cancer", "epilepsy"],
  },
  Dimension { name: "visits", categories: ["once", "twice", "quarterly", "monthly"] },
  [
    [
      [256, 83, 34, 7],
      [124, 46, 37, 8],
      [61, 20, 14, 3],
      [81, 46, 11, 6],
      [28, 17, 10, 2],
      [14, 6, 5, 1],
    ],
    [
      [97, 30, 11, 4],
      [64, 40, 13, 4],
      [40, 18, 13, 2],
      [31, 16, 9, 1],
      [13, 8, 4, 1],
      [9, 6, 4, 1],
    ],
    [[102, 21, 13, 4], [37, 11, 7, 2], [40, 13, 5, 1], [19, 7, 3, 1], [22, 8, 3, 1], [5, 5, 3, 0]],
    [[40, 18, 9, 2], [43, 11, 9, 2], [20, 5, 3, 1], [9, 5, 2, 0], [12, 4, 2, 1], [5, 2, 1, 0]],
    [[10, 7, 3, 1], [8, 7, 2, 1], [10, 5, 2, 0], [6, 3, 2, 0], [4, 2, 0, 0], [1, 1, 1, 0]],
    [[5, 3, 1, 1], [6, 3, 2, 1], [3, 2, 1, 0], [4, 2, 1, 0], [3, 1, 0, 0], [1, 0, 0, 0]],
    [[1, 1, 0, 0], [1, 0, 0, 0], [0, 0, 0, 0], [0, 0, 1, 0], [0, 0, 0, 0], [0, 0, 0, 0]],
  ],
)

// `counts` is indexed by region, then by `second`, and then by `third`.
fn by_region(second: Dimension, third: Dimension, counts: [List<List<Count>>]) -> Contents {
  var combinations = List<Record>()
  for a in 0..region.categories.size {
    for b in 0..second.categories.size {
      for c in 0..third.categories.size {
        combinations.push(Record { categories: [a, b, c], count: counts[a][b][c] })
      }
    }
  }

  records = combinations.filter(record => record.count > 0)
  Contents { dimensions: [region, second, third], combinations, records }
}

test "a category's name is enough to find it, and can't be mistaken for a merged one" {
  names = each(Dataset.all).dimensions().flat_map(dimension => dimension.categories)
  expect Set.of(names).size == names.size
  expect names.all(name => not name.has(' ') and not name.has('+') and name != "Total")
}

test "a dataset has each combination of its categories once" {
  dataset = each(Dataset.all)
  sizes = dataset.dimensions().map(dimension => dimension.categories.size)
  found = dataset.combinations().map(record => record.categories)
  expect found.size == sizes[0] * sizes[1] * sizes[2] and Set.of(found).size == found.size
}

// A review takes an earlier release's numbers from its dataset, so the proofs rest on this.
test "a dataset that's in use never changes" {
  (dataset, expected) = each(
    (Dataset.housing, 723_563_361),
    (Dataset.commuting, 206_156_384),
    (Dataset.clinics, 499_456_936),
  )
  names = dataset.dimensions().flat_map(dimension => dimension.categories)
  counts = dataset.combinations().map(record => "{record.count}")

  var checksum = 0
  for byte in (names + counts).join(" ").bytes {
    checksum = (checksum * 257 + byte) % 1_000_000_007
  }

  expect checksum == expected
}
