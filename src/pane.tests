test after {
  :unknown, :drawn(23)    => :at_top(23)
  :at_top(23), :echoed    => :displaced(24)
  :at_top(23), :shifted   => :displaced(23)
  :displaced(24), :echoed => :displaced(25)
  :at_top(23), :suspended => :unknown
  :unknown, :echoed       => :unknown
  :unknown, :shifted      => :unknown
}

test way_to_top {
  :at_top(2), some((80, 4))    => "\r\u{1b}[2A"
  :displaced(2), some((80, 4)) => "\r\u{1b}[2A\n\n\n\u{1b}[3A"
  :unknown, some((80, 4))      => "\n\n\n\n\u{1b}[3A"
  :displaced(0), some((80, 1)) => "\r"
  :unknown, none               => "\n"
}
