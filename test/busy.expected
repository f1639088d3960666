10024 procedures of 2340132 bytes
The trial took 1745790515p, and printed 337577782 bytes with a checksum of 9484379077561797195
  Stats { loads: 7507745, bytes_loaded: 515775668, evictions: 7507687, indirect_calls: 8239481, redirected_returns: 450172 }
Advice { pins: ["serve", "sell", "money", "distance", "fare", "helper 0", "helper 1", "helper 2", "helper 3", "helper 4", "helper 6", "helper 8", "helper 10", "helper 12", "helper 14", "helper 15", "helper 16", "helper 17", "helper 18", "menu 312-625", "menu 0-625", "menu 937-1250", "menu 625-1250", "menu 0-1250", "screen 1267", "menu 1267-1269", "menu 1266-1269", "menu 1264-1269", "menu 1259-1269", "menu 1250-1269", "menu 1250-1289", "menu 1250-1328", "menu 1250-1406", "menu 1250-1562", "menu 1562-1875", "menu 1250-1875", "menu 2187-2343", "menu 2187-2500", "menu 1875-2500", "menu 1250-2500", "menu 0-2500", "menu 2500-2812", "menu 2500-3125", "menu 3125-3437", "menu 3125-3750", "menu 2500-3750", "screen 3845", "menu 3845-3847", "menu 3844-3847", "menu 3842-3847", "menu 3837-3847", "menu 3828-3847", "menu 3828-3867", "menu 3828-3906", "menu 3750-3906", "menu 3906-4062", "menu 3750-4062", "menu 3750-4375", "menu 4375-4687", "menu 4375-5000", "menu 3750-5000", "menu 2500-5000", "menu"], bytes_without_pins: 515775668, bytes_with_pins: 371742640 }
With 0 pins it took 1745790515p, and printed 337577782 bytes with a checksum of 9484379077561797195
  219170288 steps, Stats { loads: 7507745, bytes_loaded: 515775668, evictions: 7507687, indirect_calls: 8239481, redirected_returns: 450172 }
With 63 pins it took 1745790515p, and printed 337577782 bytes with a checksum of 9484379077561797195
  219170288 steps, Stats { loads: 4840781, bytes_loaded: 371742640, evictions: 4840709, indirect_calls: 5110205, redirected_returns: 613661 }
