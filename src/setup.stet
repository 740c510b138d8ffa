// What every run of a log is reduced with.
import ./cover { Reach }
import ./health { Limits }
import ./layout { Layout }
import ./taps { Tap }

pub type Setup {
  pub readonly model: List<Tap>,
  pub readonly layout: Layout,
  pub readonly limits: Limits,
  pub readonly reach: Reach?,
}
  claim taps.never_clash(@model)
  claim @layout.is_for(@model)

pub fn Setup.new(
  take model: List<Tap>,
  take layout: Layout,
  limits: Limits,
  reach: Reach?,
) -> Setup {
  proved require taps.never_clash(model) and layout.is_for(model)
  claim result.reach == reach

  Setup { model, layout, limits, reach }
}
