// What each method is estimated to cost, and the choice among them.
import bytes { Bytes }
import ./cleanup { Method }

pub data Costs { individual: Size, sweep: Size, rebuild: Size }

pub Costs is Bytes

pub fn Costs.of(self, method: Method) -> Size {
  match method {
    :individual => @individual
    :sweep => @sweep
    :rebuild => @rebuild
  }
}

// A tie goes to the sweep, which is what the table's individual removals amount to.
pub fn Costs.cheapest(self) -> Method {
  claim @of(result) <= @individual and @of(result) <= @sweep and @of(result) <= @rebuild

  if @sweep <= @individual and @sweep <= @rebuild { return :sweep }
  if @individual <= @rebuild { :individual } else { :rebuild }
}
