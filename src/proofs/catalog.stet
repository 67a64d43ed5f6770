// What a catalog's pictures are, wherever they come from.
part of catalog

// A puzzle's picture. However and whenever it's fetched, it comes out as this.
pub spec fn Catalog.picture(self, id: u32) -> Picture {
  opaque

  match @source {
    :file(stored, _) | :generated(_, some(stored)) => stored.get(id) else Picture.blank()
    :generated(painter, none) => painter.picture(id)
  }
}

// Every puzzle's picture.
pub spec fn Catalog.gallery(self) -> [Picture] {
  opaque

  claim result.size == @count and every id, picture in result { picture == @picture(u32(id)) }

  range_list(0, @count).map(id => @picture(u32(id)))
}

pub spec fn Catalog.can_follow(self, plan: Plan, ids: [u32]) -> Bool {
  plan.has_just_the_places(ids.size)
    and if @source is :generated(painter, none) { painter.can_follow(plan, ids) }
}

spec fn Source.has_all(self, count: Int) -> Bool {
  match self {
    :file(stored, labels) => stored.size == count and labels.size == count
    :generated(_, some(stored)) => stored.size == count
    :generated(_, none) => true
  }
}
