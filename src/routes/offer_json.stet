// An offer as its managers are shown it.
import json { Json }
import time { Date }
import server/http { Response }
import ../access { Viewer }
import ../offer { Offer, Status, Terms }
import ../state { State }

pub data OfferJson is Json {
  id: Text,
  title: Text,
  body: Text,
  terms: Terms,
  status: Status,
  delivered: Size,
}

pub fn offer_json(state: State, viewer: Viewer, offer: Offer, today: Date) -> OfferJson {
  post = viewer.promoted_post(state, offer.id)
  OfferJson {
    id: offer.id,
    title: post.title,
    body: post.body,
    terms: offer.terms,
    status: offer.status(today),
    delivered: offer.delivered,
  }
}

pub fn offer_reply(state: State, viewer: Viewer, offer: Offer, today: Date) -> Response {
  http.json_of(200, offer_json(state, viewer, offer, today))
}
