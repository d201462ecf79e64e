import server/scenarios { CommandResult, run_command }

test "the picture has a polygon for each tile, and picks out one with its neighbors" {
  tiling = each(System.all).tiling()
  window = Window.new(-4, -3, 4, 3)
  picture = draw_window(tiling, window).text()
  expect picture.count("<polygon") == tiling.patch(window).tiles.size
  expect picture.count("#a8322d") == 1 and picture.count("#e58a5e") >= 3
}

test "a room's picture has a path for each tile and one for the walls, and picks out the cut tiles" {
  tiling = each(System.all).tiling()
  tiles = tiling.lay(kitchen(), kitchen_laying()).tiles
  picture = draw_room(tiling, kitchen(), kitchen_laying()).text()
  expect picture.count("<path") == tiles.size + 1
  expect picture.count("#e58a5e") == tiles.count(tile => not tile.is_whole)
  expect picture.count("Z") == tiles.sum(tile => tile.pieces.size) + 2
}

test "a window's picture is 900 wide, with its y axis pointing up" with scenarios {
  scenarios.run(main, autostart: false, () => {
    drawn = run_command("chair 0 0 2 2")
    points = "0.00,900.00 900.00,900.00 900.00,450.00 450.00,450.00 450.00,0.00 0.00,0.00"
    expect drawn.exit_code == 0 and drawn.stdout.contains(`width="900" height="900"`)
    expect drawn.stdout.contains("<polygon points=\"{points}\" fill=\"#a8322d\"><title>/</title>")
  })
}

test "a room's picture is as wide, and keeps the room's proportions" with scenarios {
  scenarios.run(main, autostart: false, () => {
    drawn = run_command("chair room")
    height = drawn.stdout.cut_text(`width="900" height="`).1?.cut('"').0.to_float()
    expect drawn.exit_code == 0 and height?.to_fixed(2) == "669.77"
  })
}

test "bad arguments draw nothing, and log why" with scenarios {
  scenarios.run(main, autostart: false, () => {
    for arguments in ["", "chair", "hexagon room", "chair 0 0 0 1"] {
      expect run_command(arguments) == CommandResult { exit_code: 2, stderr: "\"{usage}\"\n" }
    }

    expect run_command("chair 2 0 1 1") == CommandResult {
      exit_code: 1,
      stderr: "error: a window needs left <= right and bottom <= top\n",
    }
  })
}
