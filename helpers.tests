import ./flow { Split, Stake, Weight }

pub fn split_of(total: Weight, stakes: [(Size, Weight)]) -> Split {
  Split { stakes: stakes.map(((owner, weight)) => Stake { owner, weight }), total }
}
