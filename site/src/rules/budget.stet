// Where a dive's gas goes.
import ./gas
import ./outlook { Outlook }
import ./plan { Stop }

pub type Use = stay(Stop) | swimming | left_over

pub data Share { use: Use, gas: gas.Amount }

// The shares add up to the full tank, or to more if the plan asks for more than it holds.
pub fn shares(outlook: Outlook) -> List<Share> {
  spec taken = outlook.dive.legs.sum(leg => leg.cost(outlook.dive.gear))
  claim result.size == outlook.visits.size + 2
  claim result.sum(share => share.gas) == max(taken, outlook.dive.gear.full_tank())

  dive = outlook.dive
  used = dive.legs.sum(leg => leg.cost(dive.gear))
  var found = outlook.visits.map(visit => Share { use: :stay(visit.stop), gas: visit.gas() })
  found.push(Share { use: :swimming, gas: used - found.sum(share => share.gas) })
  found.push(Share { use: :left_over, gas: max(0, dive.gear.full_tank() - used) })
  found
}
