# Preferred heading = variant = variant
Mills = Water mills
Smith, Anne = Smyth, Anne
