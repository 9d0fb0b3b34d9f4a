test evaluate {
  :add, [:int(2147483647), :int(1)]           => :int(-2147483648)
  :subtract, [:int(2), :int(5)]               => :int(-3)
  :multiply, [:int(65536), :int(65537)]       => :int(65536)
  :divide, [:int(-7), :int(2)]                => :int(-3)
  :divide, [:int(7), :int(0)]                 => none
  :bit_and, [:int(6), :int(3)]                => :int(2)
  :bit_xor, [:int(6), :int(3)]                => :int(5)
  :shift_left, [:int(-3), :int(33)]           => :int(-6)
  :equal, [:int(3), :int(3)]                  => :bool(true)
  :less, [:int(3), :int(3)]                   => :bool(false)
  :invert, [:bool(true)]                      => :bool(false)
  :select, [:bool(false), :value(1), :int(4)] => :int(4)
  :select, [:bool(true), :value(1), :int(4)]  => :value(1)
  :select, [:value(2), :value(1), :int(4)]    => none
  :move, [:value(1)]                          => :value(1)
  :subtract, [:value(1), :value(1)]           => :int(0)
  :subtract, [:value(1), :value(2)]           => none
  :bit_xor, [:value(1), :value(1)]            => :int(0)
  :equal, [:value(1), :value(1)]              => :bool(true)
  :equal, [:value(1), :value(2)]              => none
  :equal, [:int(3), :int(4)]                  => :bool(false)
  :add, [:value(1), :int(0)]                  => none
}
