// Bad options and bad files of papers.
import server/scenarios { run_command, write_file }
import ../main { command, expect_refusal, header, news, plain, with_papers }

test "a printer needs at least two lines and one table" with scenarios {
  with_papers("plain,plain.csv,400,0", () => {
    expect run_command("in --lines 1 --tables 2 -o out.json").exit_code == 2
    expect run_command("in --lines 2 --tables 0 -o out.json").exit_code == 2
  })
}

test "bad input is named, and the last output is kept" with scenarios {
  with_papers("plain,plain.csv,400,0\nmatte,matte.csv,400,0", () => {
    expect_refusal(command, 2, `"in/matte.csv": no such file or folder`)
    write_file("in/matte.csv", plain.replace("255,0,0,0,250", "255,0,0,0,256"))
    expect_refusal(command, 2, `"matte.csv": m: must be from 0 to 255, on line 6`)
    write_file("in/papers.csv", header + "plain,../out.json,400,0")
    expect_refusal(command, 2, `"../out.json": isn't a path inside the papers' folder`)
    write_file("in/papers.csv", header)
    expect_refusal(command, 2, `"papers.csv": no papers are listed`)
  })
}

test "a missing row is named by its color" with scenarios {
  with_papers("news,news.csv,400,20", () => {
    write_file("in/news.csv", news.replace("0,255,255,221,0,0,0\n", ""))
    expect_refusal(command, 2, `"news.csv": there's no row for the color 0,255,255`)
  })
}

test "a paper's file can be named in any way that stays inside the folder" with scenarios {
  name = each("./plain.csv", "more/plain.csv", "./more//plain.csv")
  with_papers("plain,{name},400,0", () => {
    write_file("in/more/plain.csv", plain)
    expect run_command(command).exit_code == 0
  })
}
