import ./district/appeal { Influence, Point }
import ./district/parcels { Building }

// Parcels lie along one street, x meters from the promenade.
fn homes(x: i32, units: u16 = 1, base_rent: u32 = 1000) -> Parcel {
  building = Building { use: :homes, units, base_rent }
  Parcel { at: Point { x, y: 0 }, has_water_access: false, building }
}

fn promenade(opens: u32, lift: i16 = 50) -> Work {
  Work { at: Point { x: 0, y: 0 }, influence: Influence { lift, reach: 200 }, opens }
}

fn District.skip(edit self, quarters: Int) {
  for _ in 0..quarters { _ = @advance() }
}

fn District.asking_rents(self) -> List<Int> { @parcels().map(parcel => parcel.asking_rent) }

test "a work raises nearby asking rents once, in the quarter that it opens" {
  var district = District([homes(0), homes(100), homes(500)])
  district.add_work(promenade(opens: 2))
  expect district.advance().quarter == 1
  expect district.asking_rents() == [1000, 1000, 1000]
  district.skip(1)
  expect district.asking_rents() == [1500, 1250, 1000]
  district.skip(3)
  expect district.parcels().map(parcel => parcel.appeal) == [50, 25, 0]
}

test "works add up, and one that's overdue opens in the next quarter" {
  var district = District([homes(0)])
  district.skip(3)
  district.add_work(promenade(opens: 1))
  district.add_work(promenade(opens: 4, lift: -20))
  expect district.asking_rents() == [1000]
  district.skip(1)
  expect district.asking_rents() == [1300]
}
