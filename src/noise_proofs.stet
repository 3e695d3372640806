// Only proofs. They show that the noise limit bounds the jump that the controller's manual gives,
// in every form and unit. The program gets that jump another way, from the Transfer.
import ./controller { Controller, Settings, Terms, is_moderate }
import ./verdict { Approved }

spec fn gain_of(controller: Controller, settings: Settings) -> F64 {
  keyed = F64(settings.proportional)
  if controller.proportional.symbol is :xp { 100.0 / keyed } else { keyed }
}

spec fn time_of(controller: Controller, settings: Settings) -> F64 {
  derivative = controller.derivative else return 0.0
  F64(settings.derivative) * derivative.entry.seconds
}

// How far the output jumps if the error, as the controller takes it, jumps by 1.
spec fn jump_for_error(controller: Controller, gain: F64, time: F64) -> F64 {
  derivative = controller.derivative else return gain
  if time == 0.0 { return gain }
  match (controller.form, derivative.filter) {
    (:ideal | :parallel, :ratio(ratio)) => gain * (1.0 + ratio)
    (:series, :ratio(ratio)) => gain * ratio
    (:ideal, :seconds(filter)) => gain * (1.0 + time / filter)
    (:series, :seconds(filter)) => gain * time / filter
    (:parallel, :seconds(filter)) => gain + time / filter
  }
}

// How far it jumps if the measurement jumps by one unit.
spec fn jump(controller: Controller, gain: F64, time: F64) -> F64 {
  scale = if controller.span is some(span) { 100.0 / span } else { 1.0 }
  jump_for_error(controller, gain, time) * scale
}

spec fn is_near(found: F64, expected: F64) -> Bool {
  expected * (1.0 - 1e-12) <= found <= expected * (1.0 + 1e-12)
}

spec fn has_ratio(controller: Controller) -> Bool {
  controller.derivative is some(derivative) and derivative.filter is :ratio(_)
}

proof fn forms_agree(controller: Controller, terms: Terms) {
  require controller.is_well_formed(), is_moderate(terms.gain), 1e-14 <= terms.rate <= 1e14
  require terms.time == 0.0 or (controller.derivative is not none and is_moderate(terms.time))

  claim is_near(controller.transfer_of(terms).jump(), jump(controller, terms.gain, terms.time))

  // The prover follows the rounding of just one formula at a time.
  spec agrees =
    is_near(controller.transfer_of(terms).jump(), jump(controller, terms.gain, terms.time))
  prove if terms.time == 0.0 { agrees }
  prove if terms.time > 0.0 and controller.form is :ideal and has_ratio(controller) { agrees }
  prove if terms.time > 0.0 and controller.form is :ideal and not has_ratio(controller) { agrees }
  prove if terms.time > 0.0 and controller.form is :series and has_ratio(controller) { agrees }
  prove if terms.time > 0.0 and controller.form is :series and not has_ratio(controller) { agrees }
  prove if terms.time > 0.0 and controller.form is :parallel and has_ratio(controller) { agrees }
  prove if terms.time > 0.0 and controller.form is :parallel and not has_ratio(controller) {
    agrees
  }
}

proof fn terms_agree(controller: Controller, settings: Settings) {
  require controller.is_well_formed(), controller.can_enter(settings)

  spec terms = controller.terms(settings)
  claim identical(terms.gain, gain_of(controller, settings))
  claim identical(terms.time, time_of(controller, settings))
  claim is_moderate(terms.gain)
  claim 1e-14 <= terms.rate <= 1e14
  claim terms.time == 0.0 or (controller.derivative is not none and is_moderate(terms.time))
}

// Approved settings never make the output jump by more than the limit, give or take rounding.
pub proof fn the_limit_bounds_the_jump(approved: Approved) {
  require approved.machine.controller.is_well_formed()

  spec controller = approved.machine.controller
  spec settings = approved.settings
  claim jump(controller, gain_of(controller, settings), time_of(controller, settings))
      * (1.0 - 1e-12)
    <= approved.machine.max_noise_gain * (1.0 + 1e-12)

  terms_agree(controller, settings)
  forms_agree(controller, controller.terms(settings))
}
