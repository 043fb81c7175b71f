// Everything that's known about a firing. Nothing here is checked: see load.stet for that.
import ./shelves { Shelf }
import ./workshop { Workshop }
import ./zones { Zones }

pub data Plan { shop: Workshop, zones: Zones, shelves: List<Shelf> }

pub fn Plan.starter() -> Plan {
  Plan { shop: Workshop.typical(), zones: Zones.all_even(), shelves: [] }
}
