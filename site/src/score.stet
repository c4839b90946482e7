// What a round is worth.

pub const allowed_slips = 8

// A stray is a speck in the wrong dish. A speck counts as dropped once, however often it falls.
pub data Score { total: Int, sorted: Int, strays: Int, dropped: Int, swings: Int }

pub table Star | label: Str {
  sorted       | "Sorted"
  clean        | "Clean"
  swift        | "Swift"
}

pub fn Score.is_finished(self) -> Bool { @sorted + @strays == @total }
pub fn Score.slips(self) -> Int { @strays + @dropped }

// To pass, four specks in five have to reach the right dish.
pub fn Score.needed(self) -> Int { (4 * @total).ceil_div(5) }

pub fn Score.can_still_pass(self) -> Bool {
  claim result == (5 * @strays <= @total)

  @total - @strays >= @needed()
}

pub fn Score.earns(self, star: Star, par: Int) -> Bool {
  // Hurrying everything into one dish earns nothing.
  claim if result { @sorted + @strays == @total and 5 * @sorted >= 4 * @total }

  // A round that has passed gets each star whose limit it meets.
  claim if @sorted + @strays == @total and 5 * @sorted >= 4 * @total {
    result == match star {
      :sorted => true
      :clean => @strays + @dropped <= 8
      :swift => @swings <= par
    }
  }

  if not @is_finished() or @sorted < @needed() { return false }
  match star {
    :sorted => true
    :clean => @slips() <= allowed_slips
    :swift => @swings <= par
  }
}

pub fn Score.stars(self, par: Int) -> Int {
  claim result == [Star.sorted, :clean, :swift].count(star => @earns(star, par))

  Star.all.count(star => @earns(star, par))
}
