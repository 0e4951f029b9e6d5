// These tests run the real main on a simulated machine.
import server/scenarios { CommandResult, run_command, write_file }
import ./fixtures { example_json }

with scenarios

fn at_site(scene: fn()) {
  scenarios.run(main, autostart: false, files: [("lab/site.json", example_json)], scene)
}

test "check says whether site.json is valid" {
  at_site(() => {
    expect run_command("check lab")
      == CommandResult { stdout: "site.json is valid, and has 5 vessels\n" }
    expect run_command("check nowhere").exit_code == 2

    write_file("lab/site.json", example_json.replace(`"reserve": 300`, `"reserve": 3000`))
    expect run_command("check lab") == CommandResult {
      exit_code: 2,
      stderr: "helium: site.json: \"tank\": the reserve can't be above the capacity\n",
    }
  })
}
