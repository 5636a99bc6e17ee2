// Values that several modules' tests share.
import ./gears { Pair, Teeth, Train }

pub fn two(driver: Teeth, driven: Teeth) -> Train { :two(Pair { driver, driven }) }

pub fn four(a: Teeth, b: Teeth, c: Teeth, d: Teeth) -> Train {
  :four(Pair { driver: a, driven: b }, Pair { driver: c, driven: d })
}
