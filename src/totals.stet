// Puts each region in one category, and adds up the memory in each.
import ./labels
import ./memory { Region }

pub type Category =
  | labeled(labels.Kind)
  | named(Text)    // The program chose this label, so it says more than its kind does.
  | guessed(Text)  // This is a pattern's purpose.
  | unknown

pub fn Category.title(self) -> Text {
  match self {
    :labeled(kind) => kind.title
    :named(text) | :guessed(text) => text
    :unknown => "unknown"
  }
}

pub fn Category.source(self) -> Text {
  match self {
    :labeled(_) | :named(_) => "kernel"
    :guessed(_) => "guess"
    :unknown => "-"
  }
}

// A region, and the purpose that its shape suggests, if any.
pub data Entry { region: Region, guess: Text? = none }

pub fn Entry.category(self) -> Category {
  // The kernel's categories hold just the labeled regions, and no guess affects which one.
  claim (result is :labeled(_) | :named(_)) == not @region.label.is_empty()
  claim if result is :labeled(kind) { labels.kind_of(@region.label) == kind }
  claim if result is :named(label) { label == @region.label and labels.kind_of(label) == :named }
  claim result != :labeled(:named)
  claim if @region.label.is_empty() {
    result == if @guess is some(purpose) { Category.guessed(purpose) } else { Category.unknown }
  }

  match labels.kind_of(@region.label) {
    some(:named) => :named(@region.label)
    some(kind) => :labeled(kind)
    none => if @guess is some(purpose) { :guessed(purpose) } else { :unknown }
  }
}

// Amounts are in KiB.
pub data Usage { regions: Int = 0, mapped: Int = 0, resident: Int = 0, swapped: Int = 0 }

pub fn Usage.in_use(self) -> Int { @resident + @swapped }

// The address space in which the kernel counts no page, in memory or in swap.
pub fn Usage.reserved(self) -> Int {
  claim result + @resident + @swapped == @mapped

  @mapped - @in_use()
}

pub fn Usage.add(edit self, region: Region) {
  @regions += 1
  @mapped += region.size()
  @resident += region.resident
  @swapped += region.swapped
}

pub data Totals { by_category: Map<Category, Usage>, overall: Usage }

pub fn Totals.usage(self, category: Category) -> Usage { @by_category.get(category) else Usage {} }

pub spec fn in_use(entries: [Entry]) -> Int {
  entries.sum(entry => entry.region.resident + entry.region.swapped)
}

// The usage is that of just those entries that are in the category.
spec fn is_usage_of(usage: Usage, entries: [Entry], category: Category) -> Bool {
  usage.regions == entries.count(entry => entry.category() == category)
    and usage.mapped == entries.sum(entry => if entry.category() == category {
      entry.region.end - entry.region.start
    } else {
      0
    })
    and usage.resident
      == entries.sum(entry => if entry.category() == category { entry.region.resident } else { 0 })
    and usage.swapped
      == entries.sum(entry => if entry.category() == category { entry.region.swapped } else { 0 })
}

pub fn add_up(entries: [Entry]) -> Totals {
  claim every category: Category {
    is_usage_of(result.by_category.get(category) else Usage {}, entries, category)
  }

  claim result.overall.mapped == entries.sum(entry => entry.region.end - entry.region.start)
  claim result.overall.resident == entries.sum(entry => entry.region.resident)
  claim result.overall.swapped == entries.sum(entry => entry.region.swapped)

  claim result.overall.resident + result.overall.swapped == in_use(entries)

  // No byte is lost or counted twice, and no category uses more than it maps.
  claim result.by_category.values().sum(usage => usage.mapped) == result.overall.mapped
  claim every _, usage in result.by_category { usage.resident + usage.swapped <= usage.mapped }

  var by_category = Map<Category, Usage>(), overall = Usage {}
  for entry in entries {
    by_category.get_or_insert(entry.category(), Usage {}).add(entry.region)
    overall.add(entry.region)
  }

  Totals { by_category, overall }
}
