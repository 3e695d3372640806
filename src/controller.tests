import ./testing/model { Complex, spread }

fn entry(symbol: Symbol, seconds: F64 = 1.0) -> Entry {
  Entry { symbol, seconds, dial: Dial.between(0, 1000, 0.5) else panic("the range holds a step") }
}

fn pi_controller(proportional: Entry, integral: Entry, span: F64? = none) -> Controller {
  Controller { form: :ideal, proportional, integral, derivative: none, span }
}

fn pid_controller(form: Form, filter: Filter) -> Controller {
  derivative = Derivative { entry: entry(:tv), filter }
  Controller { ..pi_controller(entry(:kp), entry(:tn)), form, derivative }
}

test "the same action in each convention" {
  (controller, proportional, integral) = each(
    (pi_controller(entry(:kp), entry(:tn)), Number(4), Number(120)),
    (pi_controller(entry(:kp), entry(:tn, 60.0)), Number(4), Number(2)),
    (pi_controller(entry(:kp), entry(:repeats, 60.0)), Number(4), Number(0.5)),
    (pi_controller(entry(:xp), entry(:tn)), Number(25), Number(120)),
    (pi_controller(entry(:kp), entry(:tn), span: 400.0), Number(16), Number(120)),
    (pi_controller(entry(:xp), entry(:tn), span: 400.0), Number(6.25), Number(120)),
    (
      Controller { ..pi_controller(entry(:kp), entry(:ki, 60.0)), form: :parallel },
      Number(4),
      Number(2),
    ),
  )

  transfer = controller.transfer(Settings { proportional, integral })
  expect transfer.p.is_near(4.0, 1e-12) and transfer.i.is_near(4.0 / 120.0, 1e-12)
  expect transfer.d == 0.0 and transfer.filter == 0.0
}

test "each form responds as its textbook formula does" (
  bytes: [u8; 4],
  form: Form,
  is_fixed: Bool,
) {
  gain = spread(bytes[0], 0.1, 50.0)
  rate = spread(bytes[1], 0.001, 5.0)
  time = spread(bytes[2], 0.1, 100.0)
  omega = spread(bytes[3], 0.001, 100.0)
  lag = if is_fixed { 2.0 } else if form is :parallel { time / gain / 8.0 } else { time / 8.0 }

  one = Complex { re: 1.0 }
  p = Complex { re: gain }
  i = Complex { re: 0.0, im: -rate / omega }
  d = Complex { re: 0.0, im: time * omega }
  filter = Complex { re: 1.0, im: lag * omega }
  expected = match form {
    :ideal => p.times(one.plus(i).plus(d.over(filter)))
    :series => p.times(one.plus(i)).times(one.plus(d)).over(filter)
    :parallel => p.plus(i).plus(d.over(filter))
  }

  controller = pid_controller(form, if is_fixed { :seconds(2.0) } else { :ratio(8.0) })
  transfer = controller.transfer_of(Terms { gain, rate, time })
  found = Complex { re: transfer.p, im: transfer.d * omega - transfer.i / omega }.over(Complex {
    re: 1.0,
    im: transfer.filter * omega,
  })

  ratio = found.over(expected)
  expect ratio.re.is_near(1.0, 1e-9) and ratio.im.abs() < 1e-9
}

test "the noise gain" {
  (form, filter, derivative, expected) = each(
    (Form.ideal, Filter.ratio(10.0), Number(20), 33.0),
    (Form.series, Filter.ratio(10.0), Number(20), 30.0),
    (Form.parallel, Filter.seconds(4.0), Number(20), 8.0),
    (Form.series, Filter.seconds(4.0), Number(0), 3.0),
    (Form.series, Filter.seconds(4.0), Number(1), 2.91),
  )

  settings = Settings { proportional: 3, integral: 100, derivative }
  expect pid_controller(form, filter).transfer(settings).noise_gain().is_near(expected, 1e-9)
}

test "settings can be entered only if each one is on its dial" {
  pid = pid_controller(:ideal, :ratio(10.0))
  settings = Settings { proportional: 2.5, integral: 100, derivative: 20 }
  expect pid.can_enter(settings)
  expect not pid.can_enter(Settings { ..settings, proportional: 2.4 })
  expect not pid.can_enter(Settings { ..settings, integral: 1000.5 })
  expect not pid.can_enter(Settings { ..settings, derivative: 0.1 })
  expect not Controller { ..pid, derivative: none }.can_enter(settings)
}
