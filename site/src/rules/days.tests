import ./clock { at }

expect offset_of(at("00:22"), at("23:45")) == 37
expect offset_of(at("23:30"), at("00:20")) == -50
expect offset_of(at("08:00"), at("12:00")) == -240
expect offset_of(at("07:59"), at("12:00")) == 1199
