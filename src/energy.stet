// The energy balance between a section and its downstream neighbor:
//
//   level + V^2 / 2g  =  downstream energy + length * (n * Q / mean conveyance)^2
//
// Heights are in micrometers. Both solvers do their arithmetic here, so they get the same bits.
import ./geometry { Geometry, Conveyance, Depth, Wetted, gravity }
import ./river { Scenario, Section }
import ./units { million }

pub const head_per_velocity_squared = F64(million) / (2.0 * gravity)

// A scenario, in the form that the balance uses.
pub data Forcing { flow_squared: F64, friction: F64 }

pub fn Forcing.of(scenario: Scenario) -> Forcing {
  flow = units.to_float(scenario.flow)
  root_friction = 2.0 * units.to_float(scenario.roughness) * flow
  Forcing { flow_squared: flow * flow, friction: root_friction * root_friction }
}

// What a solved section hands to the next. The energy is above its own bed. It's carried along, and
// not worked out again from the depth, so that rounding each depth up doesn't build up over a
// river.
pub data Handover { energy: F64, conveyance: F64 }

// Starts from a depth that no balance gave: the sea's, or a flagged section's.
pub fn Handover.at(geometry: Geometry, forcing: Forcing, depth: Depth) -> Handover {
  area = geometry.band_at(depth).wetted_at(depth).area
  Handover {
    energy: F64(depth) + head_per_velocity_squared * forcing.flow_squared / (area * area),
    conveyance: geometry.conveyance_at(depth),
  }
}

// The river between two neighboring sections.
pub data Reach { length: F64, bed_rise: F64 }

pub fn Reach.between(downstream: Section, upstream: Section) -> Reach {
  Reach {
    length: F64(upstream.station - downstream.station),
    bed_rise: F64(upstream.geometry.bed - downstream.geometry.bed),
  }
}

// One section's equation. Here the downstream energy is above this section's bed.
pub data Balance { flow_squared: F64, friction: F64, energy: F64, downstream_conveyance: F64 }

pub inline fn Balance.new(forcing: Forcing, reach: Reach, downstream: Handover) -> Balance {
  Balance {
    flow_squared: forcing.flow_squared,
    friction: forcing.friction * reach.length,
    energy: downstream.energy - reach.bed_rise,
    downstream_conveyance: downstream.conveyance,
  }
}

// One division serves for both the area and the sum of the conveyances.
pub inline fn Balance.inverse(self, area: F64, conveyance: F64) -> F64 {
  1.0 / (area * (conveyance + @downstream_conveyance))
}

// The surplus is how much more energy the water has at a depth than the balance asks for. Wherever
// the flow is slow, it rises with the depth.
pub data Terms {
  velocity_head: F64,
  loss: F64,
  needed: F64,
  surplus: F64,
  widening: F64,        // the water's width over its area
  per_conveyance: F64,  // one over the sum of the two conveyances
}

pub inline fn Balance.terms(
  self,
  depth: F64,
  water: Wetted,
  conveyance: F64,
  inverse: F64,
) -> Terms {
  per_area = inverse * (conveyance + @downstream_conveyance)
  per_conveyance = inverse * water.area
  velocity_head = head_per_velocity_squared * @flow_squared * per_area * per_area
  loss = @friction * per_conveyance * per_conveyance
  needed = @energy + loss
  surplus = depth + velocity_head - needed
  Terms { velocity_head, loss, needed, surplus, widening: water.width * per_area, per_conveyance }
}

// Whether this depth has enough energy, and a micrometer less in the same band surely hasn't. If
// so, the flow is slow at both, and the energy that's handed over is `needed`.
//
// Going down a micrometer can't lessen the loss. It takes at most a share u = widening / 10^6 off
// the area. The 2e-4 holds u below 1/200, so the velocity head grows by less than 2.02 u of itself,
// which is 1.01 times the square of the Froude number. That leaves 0.001 for rounding.
pub inline fn Terms.is_surely_lowest(self) -> Bool {
  (@surplus >= 0.0) & (@widening.mul_add(@velocity_head.mul_add(2.02e-6, 2e-4), @surplus) < 0.999)
}

// `excess` is Newton's estimate of how much too deep the water is.
pub data Trial { terms: Terms, excess: F64, froude_squared: F64, handover: Handover }

// Takes the water's shape at the depth, and its conveyance.
pub inline fn Balance.try_depth(self, depth: F64, water: Wetted, conveyance: Conveyance) -> Trial {
  terms = @terms(depth, water, conveyance.value, @inverse(water.area, conveyance.value))

  // The exact solution is less than a micrometer below the depth that's chosen. In very shallow
  // water, that micrometer takes far more than its own height off the friction loss.
  energy = if terms.surplus > 1.0 { depth + terms.velocity_head - 1.0 } else { terms.needed }
  froude_squared = 2e-6 * terms.velocity_head * terms.widening
  loss_slope = 2e-6 * terms.loss * terms.per_conveyance * conveyance.growth
  excess = terms.surplus / (1.0 - froude_squared + loss_slope)
  handover = Handover { energy, conveyance: conveyance.value }
  Trial { terms, excess, froude_squared, handover }
}
