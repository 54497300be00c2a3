// The models of one product that a home sells, and the one that the family has picked.
import ./money { Cents }

pub data Model { key id: Int, name: Text, price: Cents }

pub data Catalog {
  models: List<Model> = [],
  picked_id: Int? = none,
  // No id up to this is given out again, so what's left over from one model can't find another.
  last_id: Int = 0,
}

pub fn Catalog.picked(self) -> read Model? { @models.first_where(model => model.id == @picked_id) }

// With none, or the id of a model that has been removed, this clears the pick.
pub fn Catalog.pick(edit self, id: Int?) {
  claim identical(self, Catalog { ..old self, picked_id: @picked_id })
  claim @picked() == @models.first_where(model => model.id == id)

  @picked_id = if @models.any(model => model.id == id) { id } else { none }
}

// Undoes `pick`, unless there's been a newer one.
pub fn Catalog.take_back(edit self, id: Int?, earlier: Int?) {
  claim if old @picked_id == id {
    @picked() == (old @models).first_where(model => model.id == earlier)
  } else {
    identical(self, old self)
  }

  if @picked_id == id { @pick(earlier) }
}

// Corrects the model whose id is `corrected`, or with none adds one. It does nothing if another
// model has the name.
pub fn Catalog.save_model(edit self, corrected: Int?, name: Str, price: Cents) {
  // No model is lost or changed but the one that's being corrected.
  claim every i, other in old @models {
    if other.id != corrected { identical(@models.get(i), some(other)) }
  }

  spec is_taken = any other in old @models { other.name == name and other.id != corrected }
  claim if is_taken { identical(self, old self) }
  claim if not is_taken and corrected is none {
    @models == old @models + [Model { id: @last_id, name, price }] and @last_id > old @last_id
  }

  // A pick follows its model's corrections.
  claim @picked_id == old @picked_id
  claim if not is_taken and corrected is some(id) and old @picked()?.id == id {
    @picked() == Model { id, name, price }
  }

  if @models.any(other => other.name == name and other.id != corrected) { return }
  if corrected is some(id) {
    position = @models.find_where(model => model.id == id) else return
    @models[position] = Model { id, name, price }
  } else {
    @last_id += 1
    @models.push(Model { id: @last_id, name, price })
  }
}

pub fn Catalog.remove_model(edit self, id: Int) {
  claim identical(@models, (old @models).filter(model => model.id != id))
  claim @picked_id == if old @picked_id == id { none } else { old @picked_id }

  @models.retain(model => model.id != id)
  if @picked_id == id { @picked_id = none }
}
