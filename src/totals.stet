// Puts each region in one category, and adds up the memory in each.
import ./labels
import ./memory { Region }

pub type Category =
  | labeled(labels.Kind)
  | named(Text)    // The program chose this label, so it says more than its kind does.
  | guessed(Text)  // This is a pattern's purpose.
  | unknown

// A region, and the purpose that its shape suggests, if any.
pub data Entry { region: Region, guess: Text? = none }

pub fn Entry.category(self) -> Category {
  match labels.kind_of(@region.label) {
    some(:named) => :named(@region.label)
    some(kind) => :labeled(kind)
    none => if @guess is some(purpose) { :guessed(purpose) } else { :unknown }
  }
}

// Amounts are in KiB.
pub data Usage { regions: Int = 0, mapped: Int = 0, resident: Int = 0, swapped: Int = 0 }

pub fn Usage.in_use(self) -> Int { @resident + @swapped }

// The address space that has no page behind it, in memory or in swap.
pub fn Usage.reserved(self) -> Int { @mapped - @in_use() }

pub fn Usage.add(edit self, region: Region) {
  @regions += 1
  @mapped += region.size()
  @resident += region.resident
  @swapped += region.swapped
}

pub data Totals { by_category: Map<Category, Usage>, overall: Usage }

pub fn add_up(entries: [Entry]) -> Totals {
  var by_category = Map<Category, Usage>(), overall = Usage {}
  for entry in entries {
    by_category.get_or_insert(entry.category(), Usage {}).add(entry.region)
    overall.add(entry.region)
  }

  Totals { by_category, overall }
}
