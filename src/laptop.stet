// Which laptop this is, as its firmware says.
import io
import json { Json }
import printf

// A detail is none if it couldn't be read, or was blank.
pub data Laptop { maker: Text? = none, model: Text? = none, serial: Text? = none }

pub Laptop is Json

pub fn Laptop.identify() -> Laptop {
  Laptop {
    maker: read_detail("/sys/class/dmi/id/sys_vendor"),
    model: read_detail("/sys/class/dmi/id/product_name"),
    serial: read_detail("/sys/class/dmi/id/product_serial"),
  }
}

// Some laptops lack these files, and usually only root may read the serial number.
fn read_detail(file: Path) -> Text? {
  contents = io.read(file) catch _ { return none }
  detail = contents.trim().utf8_lossy()
  if detail.is_empty() { none } else { detail }
}

pub fn Laptop.differs_from(self, other: Laptop) -> Bool {
  // A laptop is never locked out of its own folder, however little of it can be read.
  claim if is_part_of(self, other) or is_part_of(other, self) { not result }

  // Any one detail is enough to tell two laptops apart.
  claim result
    == ((@maker is some(ours) and other.maker is some(theirs) and ours != theirs)
      or (@model is some(ours) and other.model is some(theirs) and ours != theirs)
      or (@serial is some(ours) and other.serial is some(theirs) and ours != theirs))

  conflicts(@maker, other.maker)
    or conflicts(@model, other.model)
    or conflicts(@serial, other.serial)
}

fn conflicts(ours: Text?, theirs: Text?) -> Bool {
  ours is not none and theirs is not none and ours != theirs
}

spec fn is_part_of(seen: Laptop, whole: Laptop) -> Bool {
  (seen.maker is none or seen.maker == whole.maker)
    and (seen.model is none or seen.model == whole.model)
    and (seen.serial is none or seen.serial == whole.serial)
}

pub fn Laptop.title(self) -> Text {
  printf.replace_control_chars(
    "{@maker else "unknown"} {@model else "unknown"}, serial {@serial else "unknown"}"
  )
}
