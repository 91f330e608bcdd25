import server/scenarios { run_command, write_file }
import ../legacy { Legacy }
import ../samples
import ./tool { refusal, with_tool }

test "pack prints nothing for a listing with a mistake" with scenarios {
  with_tool(() => {
    sheet = "sheet 1 questions 1 choices 2 length 300\n"
    write_file("listing", "{sheet}200 0 63\n{sheet}200 0 64\n")
    expect run_command("pack listing") == refusal("line 4: a darkness is from 0 to 63")
    expect run_command("pack absent") == refusal("\"absent\": no such file or folder")
  })
}

test "pack keeps the sheets after a comment that ends in a lone CR" with scenarios {
  with_tool(() => {
    sheets = [samples.seven_abc(), samples.eight_cab()]
    write_file("listing", "# room 4\n{samples.listing(sheets)}".replace("\n", "\r"))
    outcome = run_command("pack listing")
    expect outcome.exit_code == 0
    expect outcome.stdout.bytes == sheets.flat_map(sheet => Legacy.pack(sheet))
  })
}

test "pack counts a line for each kind of ending" with scenarios {
  with_tool(() => {
    sheet = "sheet 7 questions 3 choices 3 length 380"
    write_file("listing", "# room 4\r{sheet}\r\n200 50 2 2 # firm\r240 2 50 2\n280 2 2 64\r")
    expect run_command("pack listing") == refusal("line 5: a darkness is from 0 to 63")
  })
}
