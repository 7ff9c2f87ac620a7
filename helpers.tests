import ./flow { Split, Stake, Weight }
import ./registry { Holding, Party, Register }

pub fn split_of(total: Weight, stakes: [(Size, Weight)]) -> Split {
  Split { stakes: stakes.map(((owner, weight)) => Stake { owner, weight }), total }
}

pub fn register_of(issued: Int, holdings: [(Party, Int)]) -> Register {
  Register { issued, holdings: holdings.map(((holder, shares)) => Holding { holder, shares }) }
}
