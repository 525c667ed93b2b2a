# Water Pressure Night Keeper

Trims water pressure at night, zone by zone, to reduce leakage in a drought.

    stet build
    tmp/main --town demo check
