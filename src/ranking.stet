// Decides whose request is served first.
import json { Json }
import sql { Row }
import ./placement { Need }

pub type Urgency = low | normal | high
pub Urgency is Json
pub Urgency is Row

// `shortfall` is the share of their liters that the grower went without last time, in millionths.
// Requests and standing orders share one series of ids, which rise in the order that they were
// made.
pub data Request { id: Int, urgency: Urgency, shortfall: Size, need: Need, order_id: Int? = none }

spec fn is_more_urgent(a: Urgency, b: Urgency) -> Bool {
  (a is :high and b is not :high) or (a is :normal and b is :low)
}

// An order's request counts as asked when the order was made.
pub spec fn outranks(a: Request, b: Request) -> Bool {
  if a.urgency != b.urgency { return is_more_urgent(a.urgency, b.urgency) }
  if a.shortfall != b.shortfall { return a.shortfall > b.shortfall }
  (a.order_id else a.id) < (b.order_id else b.id)
}

pub fn by_priority(requests: [Request]) -> List<Request> {
  claim is_permutation(result, requests)
  claim every later in 0..result.size {
    every earlier in 0..later { not outranks(result[later], result[earlier]) }
  }

  requests.sorted_by(
    request => (-Int(request.urgency), -request.shortfall, request.order_id else request.id)
  )
}
