// Noise that's measured by --noise-from.
import random
import server/scenarios { CommandResult, run_command, write_file }
import /src/patch
import /src/scenes
import ./machine { not_saved, outcome_of, patch_warning, refusal, with_tool }

// A color photo that's lit unevenly and has print to the right of a flat patch.
const lit_unevenly = "P6\n14 8\n126\n"
  + "FfOIcPMbPMcPO_OO]NP^PT]NV\\QWZMYWN^VQ^XQaYP"
  + "FcRIbUH`RJdOO_UNaRS]TS]TZXUZZSZ\\S]YS_WV^RS"
  + "HeVJcWKaYO`YQ_TR^TR]XU[WX]XZ[VHKILHFMFFaVT"
  + "JdWHc[LaXP`ZQaYS]XU_YV^ZY[X\\\\XKIHOJHOHHcXV"
  + "Je]Jc[Oc\\O`]Qa]Tc\\Y[YY^\\ZY[Z[]KJJMIJQFNcY["
  + "Md`Nb]Ld^PabP`^V\\^X`aX]_YZ`][aJJMNIMPHPeY`"
  + "KeaPbaPccSaaU`aW_aY\\a[[bZ]a^Yaa[_cZafVbhYd"
  + "KafMccScfSaeV`fVbe[`dX_d]\\e][daVfcVdeYeiWc"

test "a measured noise is used and shown as a stated one" with scenarios {
  with_tool(() => {
    write_file("photo.ppm", lit_unevenly)
    expect run_command("photo.ppm --streak 3 --noise-from 0,0,8,8 -o out.ppm -t /dev/stdout")
      == CommandResult {
        stdout: "round,mismatch,status\n0,2.4842,above_noise\n1,2.1514,above_noise\n"
          + "2,1.8648,above_noise\n3,1.6068,above_noise\n4,1.3783,fits\n",
        stderr: "unshake: saved round 4, whose mismatch of 1.3783 fits within the noise of 1.5083\n",
      }
  })
}

test "stating the noise that the summary shows gives the very same results" (seed: u32)
    with scenarios {
  set_time_limit(120s)
  var rng = random.new(seed)
  (grain, tilt) = ([1, 2, 9, 30000][rng.below(4)], rng.below(100))
  photo = scenes.picture(12, 10, (x, _, _) => tilt * x + rng.below(grain), 1, 65535)
  area = scenes.draw_rectangle(edit rng, photo, 8)
  with_tool(() => {
    write_file("in", photo.file)
    command = "in --streak 3 --max-rounds 3"
    (measured, out, table) = outcome_of("{command} --noise-from {area}")
    shown = measured.stderr.trim().cut_last(' ').1 else panic("the summary ends with the noise")
    flat = scenes.plain_cut(photo, area)
    expect shown.to_float() == patch.noise_of(flat)

    (stated, stated_out, stated_table) = outcome_of("{command} --noise {shown}")
    expect (stated.exit_code, stated_out, stated_table) == (measured.exit_code, out, table)
    expect measured.stderr
      == "{if flat.samples().has(0) { patch_warning } else { "" }}{stated.stderr}"
  })
}

test "a patch outside the photo is refused first, and a refused run isn't warned of a patch"
    with scenarios {
  with_tool(() => {
    write_file("black", scenes.picture(8, 8, (_, _, _) => 0).file)
    command = "black --disk 1 -o missing/x -t table --noise-from"
    expect run_command("{command} 0,1,8,8")
      == refusal("--noise-from: 0,1,8,8 isn't wholly inside a photo of 8 by 8")
    expect run_command("{command} 0,0,8,8") == not_saved("missing/x: no such file or folder")
  })
}
