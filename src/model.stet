// A power model, which says what a kind of phone draws.
import ./units { Microwatts, Millis }

pub const max_tail_stages = 4

// One stage of the radio's lingering after a transmission.
pub data Stage { power: Microwatts, length: Millis }

// The phone always draws `idle`. It draws `awake` more while any app keeps it awake, and `send`
// more while it transmits. After the last transmission, the radio goes through the stages of
// `tail`.
pub data Model { idle: Microwatts, awake: Microwatts, send: Microwatts, tail: List<Stage> }
  where tail.size <= max_tail_stages and never_rises(send, tail)

// If the radio's power could rise as it lingers, a transmission could save energy by restarting
// the tail, and its app's saving would be negative.
pub fn never_rises(send: Microwatts, tail: [Stage]) -> Bool {
  every i, stage in tail {
    stage.power <= if i == 0 { send } else { tail[i - 1].power }
  }
}

// ## Layers
// The model is a stack of layers, each of which is either on or off. An app needs a layer while it
// uses the resource, and for `linger` milliseconds afterwards. A radio that sends at 1000 mW and
// then lingers at 600 mW for 5 s is a layer of 400 mW that doesn't linger, and one of 600 mW that
// does. Overlapping tails can then be shared in just the way that overlapping requests are.

pub type Resource = processor | radio
pub data Layer { resource: Resource, power: Microwatts, linger: Size }

// What the layers of a resource draw, `age` milliseconds after its last use ended. While it's in
// use, the age is negative.
spec fn layers_draw(layers: [Layer], resource: Resource, age: Int) -> Int {
  layers.sum(layer => if layer.resource == resource and age < layer.linger {
    layer.power
  } else {
    0
  })
}

spec fn tail_draw(tail: [Stage], age: Int) -> Int {
  stage = tail.first() else return 0
  if age < stage.length { stage.power } else { tail_draw(tail[1..], age - stage.length) }
}

// The radio's power after this many drops.
spec fn radio_power(model: Model, drops: Int) -> Int {
  if drops == 0 { model.send } else { model.tail.get(drops - 1)?.power else 0 }
}

pub fn Model.layers(self) -> List<Layer> {
  // Together, the layers draw just what the model says.
  claim every age: Int {
    layers_draw(result, :processor, age) == if age < 0 { @awake } else { 0 }
  }

  claim every age: Int {
    layers_draw(result, :radio, age) == if age < 0 { @send } else { tail_draw(@tail, age) }
  }

  // Shares are rounded a layer at a time. The processor has one, and the radio one for each drop.
  claim result.size == @tail.size + 2 and result[0].power == @awake
  claim every drop in 0..=@tail.size {
    result[drop + 1].power == radio_power(self, drop) - radio_power(self, drop + 1)
  }

  var layers: List<Layer> = [Layer { resource: :processor, power: @awake, linger: 0 }]
  var power = @send, linger = 0
  for at, stage in @tail {
    invariant 0 <= linger <= at * units.max_millis
      and power == if at == 0 { @send } else { @tail[at - 1].power }

    invariant every age: Int {
      layers_draw(layers, :radio, age)
          + (if age < linger { power } else { tail_draw(@tail[at..], age - linger) })
        == if age < 0 { @send } else { tail_draw(@tail, age) }
    }

    layers.push(Layer { resource: :radio, power: power - stage.power, linger })
    power = stage.power
    linger += stage.length
  }

  layers.push(Layer { resource: :radio, power, linger })
  layers
}
