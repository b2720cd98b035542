// The camera, the gain, the offset and the binning.
import server/scenarios { write_file }
import ../main { with_tool }
import ./helpers { heading, report_with_pairs, section, shoot, whole_report }

test "each night shows its settings, and those that couldn't be checked" with scenarios {
  with_tool(() => {
    shoot(3, "M31/2026-10-03/Gain_100 offset50/Light_Ha_360s_-10C")
    shoot(2, "M31/2026-10-03/Light_Ha_360s_-10C_GAIN0200_bin-1")
    shoot(2, "M31/2026-10-03/flats/Ha")
    shoot(2, "darks/old/360s_-10C")
    shoot(2, "gain100/darks/360s_-11C")
    shoot(2, "gain100/darks/offset10/360s_-10C")
    expect report_with_pairs("astro") == """
      {heading("5 lights, 6 darks and 2 flats.")}

      TARGETS
      target  usable    shot  usable by filter
      M31     0.50 h  0.50 h  Ha 0.50 h

      TO SHOOT
      Nothing.

      NIGHTS
      2026-10-03 M31, Ha, 3 x 360s at -10C (gain 100, offset 50): 0.30 h, usable
        darks: 2 x 360s at -11C (gain 100) with no date, in astro/gain100/darks; unchecked: offset
        flats: 2 from 2026-10-03, in astro/M31/2026-10-03/flats
      2026-10-03 M31, Ha, 2 x 360s at -10C (gain 200, bin 1): 0.20 h, usable
        darks: 2 x 360s at -10C with no date, in astro/darks/old; unchecked: gain, binning
        flats: 2 from 2026-10-03, in astro/M31/2026-10-03/flats; unchecked: binning

      """
  })
}

test "a file whose setting is in doubt is set aside with its readings" with scenarios {
  with_tool(() => {
    for path in [
      "M31/2026-10-03/gain100/Light_Ha_360s_-10C_gain0_03",
      "darks/gain0+gain100/360s_-10C_03",
      "darks/2600MM/360s_-10C_533mc_01",
      "darks/bin1/360s_-10C_2x2_01",
    ] {
      write_file("astro/{path}.fits", "")
    }

    shoot(2, "M31/2026-10-03/gain100/Light_Ha_360s_-10C")
    shoot(2, "M31/2026-10-03/gain100/flats/Ha_gain0")
    shoot(2, "darks/gain0+gain100/360s_-10C_gain100")
    expect report_with_pairs("astro --camera 2600MM --camera 533MC") == """
      {heading("2 lights, 2 darks and 2 flats. Set aside 4 files.")}

      TARGETS
      target  usable    shot  usable by filter
      M31     0.20 h  0.20 h  Ha 0.20 h

      TO SHOOT
      Nothing.

      NIGHTS
      2026-10-03 M31, Ha, 2 x 360s at -10C (gain 100): 0.20 h, usable
        darks: 2 x 360s at -10C (gain 100) with no date, in astro/darks/gain0+gain100
        flats: 2 from 2026-10-03, in astro/M31/2026-10-03/gain100/flats

      SET ASIDE
      astro/M31/2026-10-03/gain100/Light_Ha_360s_-10C_gain0_03.fits: two readings of the gain
        its name says    light, Ha, 360s, -10C, gain 0
        its folder says  M31, 2026-10-03, gain 100
      astro/darks/2600MM/360s_-10C_533mc_01.fits: two readings of the camera
        its name says    360s, -10C, 533MC
        its folder says  dark, 2600MM
      astro/darks/bin1/360s_-10C_2x2_01.fits: two readings of the binning
        its name says    360s, -10C, bin 2
        its folder says  dark, bin 1
      astro/darks/gain0+gain100/360s_-10C_03.fits: more than one gain
        its folder says  dark, gain 0, gain 100

      """
  })
}

test "too few shows what's unchecked, and a camera's name can't break a line" with scenarios {
  with_tool(() => {
    shoot(1, "2026-10-03/M31_3600s_0C")
    for kind in ["Dark", "Flat"] { shoot(1, "2026-10-03/{kind}_3600s_0C_2x2_offset5_iso8_a\nb") }
    expect section("astro --camera 'a\nb'", "NIGHTS").lines()[1..] == [
      "  darks: too few, only 1 x 3600s at 0C (a\u{fffd}b, ISO 8, offset 5, bin 2) "
        + "from 2026-10-03, in astro/2026-10-03; unchecked: camera, gain, offset, binning",
      "  flats: too few, only 1 (a\u{fffd}b, bin 2) "
        + "from 2026-10-03, in astro/2026-10-03; unchecked: camera, binning",
    ]
  })
}

test "darks of another camera, gain or binning are of no use" with scenarios {
  with_tool(() => {
    shoot(12, "Light/M31/Light_M31_300.0s_Bin1_2600MM_Ha_gain100_20261003-220100_-10.0C")
    shoot(2, "Dark/Dark_300.0s_Bin1_533MC_gain100_20260901-220100_-10.0C")
    shoot(2, "Dark/Dark_300.0s_Bin1_2600MM_gain0_20260902-220100_-10.0C")
    shoot(2, "Dark/Dark_300.0s_Bin2_2600MM_gain100_20260903-220100_-10.0C")
    shoot(2, "Flat/Flat_1.0s_Bin1_2600MM_Ha_gain0_20261004-060100_-10.0C")
    expect report_with_pairs("astro --camera 2600MM --camera 533MC") == """
      {heading("12 lights, 6 darks and 2 flats.")}

      TARGETS
      target  usable    shot  usable by filter
      M31     0.00 h  1.00 h  Ha 0.00 h

      TO SHOOT
          set                                            rescues  and with another set
      1.  darks, 300s at -10C (2600MM, gain 100, bin 1)   1.00 h

      NIGHTS
      2026-10-03 M31, Ha, 12 x 300s at -10C (2600MM, gain 100, bin 1): 1.00 h, not usable
        darks: missing
        flats: 2 (2600MM, bin 1) from 2026-10-03, in astro/Flat

      """
  })
}

test "two gains make one set of flats, but not of darks" with scenarios {
  with_tool(() => {
    shoot(2, "M31/2026-10-03/Light_Ha_high_gain_360s_-10C")
    for gain in [0, 100] { shoot(5, "M31/2026-10-03/flats/Ha_gain{gain}") }
    for gain in [56, 100] { shoot(6, "darks/360s_-10C_gain{gain}") }
    expect whole_report("astro") == """
      {heading("2 lights, 12 darks and 10 flats.", fewest: 10)}

      TARGETS
      target  usable    shot  usable by filter
      M31     0.00 h  0.20 h  Ha 0.00 h

      TO SHOOT
          set                  rescues  and with another set
      1.  darks, 360s at -10C   0.20 h

      NIGHTS
      2026-10-03 M31, Ha, 2 x 360s at -10C: 0.20 h, not usable
        darks: too few, only 6 x 360s at -10C (gain 100) with no date, in astro/darks; unchecked: gain
        flats: 10 from 2026-10-03, in astro/M31/2026-10-03/flats

      """
  })
}

test "darks at one gain are also promised to lights of no stated gain" with scenarios {
  with_tool(() => {
    for (count, gain) in [(4, "_gain100"), (3, "_gain0"), (5, ""), (1, "_iso100")] {
      shoot(count, "M31/2026-10-03/Light_Ha_360s_-10C{gain}")
    }

    shoot(2, "M31/2026-10-03/flats/Ha")
    expect report_with_pairs("astro") == """
      {heading("13 lights, 0 darks and 2 flats.")}

      TARGETS
      target  usable    shot  usable by filter
      M31     0.00 h  1.30 h  Ha 0.00 h

      TO SHOOT
          set                             rescues  and with another set
      1.  darks, 360s at -10C (gain 100)   0.90 h
      2.  darks, 360s at -10C (gain 0)     0.30 h
      3.  darks, 360s at -10C (ISO 100)    0.10 h

      NIGHTS
      2026-10-03 M31, Ha, 5 x 360s at -10C: 0.50 h, not usable
        darks: missing
        flats: 2 from 2026-10-03, in astro/M31/2026-10-03/flats
      2026-10-03 M31, Ha, 1 x 360s at -10C (ISO 100): 0.10 h, not usable
        darks: missing
        flats: 2 from 2026-10-03, in astro/M31/2026-10-03/flats
      2026-10-03 M31, Ha, 3 x 360s at -10C (gain 0): 0.30 h, not usable
        darks: missing
        flats: 2 from 2026-10-03, in astro/M31/2026-10-03/flats
      2026-10-03 M31, Ha, 4 x 360s at -10C (gain 100): 0.40 h, not usable
        darks: missing
        flats: 2 from 2026-10-03, in astro/M31/2026-10-03/flats

      """
  })
}

test "a mosaic's size isn't its binning" with scenarios {
  with_tool(() => {
    for (count, name) in [
      (4, "360sec_1x1_Lum"),
      (2, "360sec_2x2_Red"),
      (1, "3x3_360sec_Bin2_Red"),
    ] {
      shoot(count, "M31 3x3 mosaic/2026-10-03/M31_{name}_-10C")
    }

    for filter in ["Lum", "Red"] { shoot(2, "flats/2026-10-03/{filter}_Bin1x1") }
    for binning in ["Bin1", "Bin2x2"] { shoot(2, "darks/{binning}/360s_-10C") }
    expect report_with_pairs("astro") == """
      {heading("7 lights, 4 darks and 4 flats.")}

      TARGETS
      target  usable    shot  usable by filter
      M31     0.40 h  0.70 h  L 0.40 h, R 0.00 h

      TO SHOOT
          set               rescues  and with another set
      1.  flats, R (bin 2)   0.30 h

      NIGHTS
      2026-10-03 M31, L, 4 x 360s at -10C (bin 1): 0.40 h, usable
        darks: 2 x 360s at -10C (bin 1) with no date, in astro/darks/Bin1
        flats: 2 (bin 1) from 2026-10-03, in astro/flats/2026-10-03
      2026-10-03 M31, R, 3 x 360s at -10C (bin 2): 0.30 h, not usable
        darks: 2 x 360s at -10C (bin 2) with no date, in astro/darks/Bin2x2
        flats: missing

      """
  })
}

test "a camera's folder isn't taken for a target" with scenarios {
  with_tool(() => {
    shoot(3, "Andromeda/poseidon/2026-10-03/Light_Ha_360s_5C")
    shoot(2, "Andromeda/poseidon/2026-10-03/flats/Ha")
    shoot(2, "Andromeda/poseidon/darks/360s_5C")
    shoot(2, "Andromeda/CANON_6D/2026-10-04/Light_Ha_360s_5C_ISO_800")
    expect report_with_pairs("astro --camera Poseidon --camera 'Canon 6D' --camera Ha") == """
      {heading("5 lights, 2 darks and 2 flats.")}

      TARGETS
      target     usable    shot  usable by filter
      Andromeda  0.30 h  0.50 h  Ha 0.30 h

      TO SHOOT
          set                                    rescues  and with another set
      1.  darks, 360s at 5C (Canon 6D, ISO 800)   0.00 h  0.20 h more
      2.  flats, Ha (Canon 6D)                    0.00 h  0.20 h more

      NIGHTS
      2026-10-03 Andromeda, Ha, 3 x 360s at 5C (Poseidon): 0.30 h, usable
        darks: 2 x 360s at 5C (Poseidon) with no date, in astro/Andromeda/poseidon/darks
        flats: 2 (Poseidon) from 2026-10-03, in astro/Andromeda/poseidon/2026-10-03/flats
      2026-10-04 Andromeda, Ha, 2 x 360s at 5C (Canon 6D, ISO 800): 0.20 h, not usable
        darks: missing
        flats: missing

      """
  })
}
