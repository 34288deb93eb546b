// Opens hatcheries that older builds saved.
import bytes
import codec
import ./hatchery { Hatchery }
import ./helpers { Bench, march_1, morning }
import ./minutes { Minute, day }

fn bench_from(base64: Str, now: Minute) -> Bench {
  state = bytes.try_decode<Hatchery>(codec.from_base64(base64) else panic("it's base64"))
  Bench { state: state else panic("it can't be read"), now }
}

test "a hatchery that was saved before reports named their day has the same candlings to do" {
  // Three trays of 9 hen's eggs on their day 14, with none, the first and both candlings done.
  saved = "gupl+rSBEWBgg4R1tpLn2mZEbm9uZYV3Eg1LbbfRyFHowG+hCUJzMYSZKa1CDUtOc0FhG8C+ygEJwLylAEVm"
    + "aXJzdIV3Eg1LbbfRyFHowG+hB0JzMYSZKa1CDUtOc0FhG8C+ygEJwLylB0Rib3RohXcSDUttt9HIUejAb6EGQnMx"
    + "hJkprUINS05zQWEbwL7KAQnAvKUOYGJCczGELC9QO8tXkaVmRG5vbmUbwL7KAUVmaXJzdBvAvsoBRGJvdGgbwL7K"
    + "AcDwhuAJ"
  var bench = bench_from(saved, march_1 + 14 * day)
  for (tray, to_do) in [("none", 2), ("first", 1), ("both", 0)] {
    expect bench.send("CANDLED {tray} 7 1") == if to_do == 2 { "OK" } else { "ERR nothing_due" }
    expect bench.send("CANDLED {tray} 14 1") == if to_do > 0 { "OK" } else { "ERR nothing_due" }
  }
}

test "a hatchery that was saved before hatchers were cleaned has none dirty, and its tasks held" {
  // A tray has hatched in h2. A move, a turn and a candling were all taken at 09:00.
  saved = "gupl+rSBEWBmYsBfGENkdWUb3MDKAWLAMUNCczEb3MDKAWLAQaVFeW91bmcb3MDKAYOEdbaS59pkQ2R1ZYV3"
    + "Eg1LbbfRyFHowd9OQmgxCUJzMYSZKa1CDUtOc0FhG5xbygEJwLylAEV5b3VuZ4V3Eg1LbbfRyFHowG+hCUJzMYSZKa1C"
    + "DUtOc0FiG3yZygEJwLylAGJEZG9uZYOtQgiB0cgb3MDKAcHMfAmEmSmtQg1LTnNBYRvaSsoBCcC8pWZCczGELC9QO8tX"
    + "kaVkQ2R1ZRucW8oBRXlvdW5nG3yZygHA8IbgGDBCaDGELC9QO8tXkaViQ2R1ZRucW8oBwG4g4AJCaDKELC9QO8tXkaVg"
    + "wG4g4AE="
  var bench = bench_from(saved, morning + 14)
  expect bench.send("MACHINES") == "OK 3\ns1 setter 2/48\nh1 hatcher 1/2\nh2 hatcher 0/1"
  expect bench.send("NEXT any") == "OK none"
  bench.wait(1)
  for task in ["move tray=due ", "turn setter=s1 ", "candle tray=young ", "none"] {
    expect bench.send("NEXT any").starts_with("OK {task}")
  }
}

test "a tray that was saved in a hatcher before any could go back does so, and isn't candled" {
  // t1 went to h1 as a hen's, and has been corrected to a duck's. t2 is stranded in s1.
  saved = "g+pl+rSOuYERYGCDhHW2kufaZEJ0MYV3Eg1LbbfRyFHowNbPGJZCaDGEmSmtQg1LTnNBYRucW8oBGJbASogA"
    + "QnQyhXcSDUttt9HIUejAT14YlkJzMYSZKa1CDUtOc0FhG5xbygEYlsC8pQBgZEJzMYWsKCwvUDvLV5GlwFOvYkJ0"
    + "MhucW8oBwPCG4BgwQmgxhawoLC9QO8tXkaXAU69iQnQxG5xbygHAbiDgAQA="
  var bench = bench_from(saved, morning)
  bench.accept(["MOVED t1 s1"])
  for task in ["move tray=t2 from=s1 to=h1 ", "turn setter=s1 trays=t1 ", "none"] {
    expect bench.send("NEXT any").starts_with("OK {task}")
  }

  expect bench.send("TRAY t1").contains(" stage=incubating machine=s1 eggs=150 lockdown=")
  expect bench.send("CANDLED t1 7 5") == "ERR nothing_due"
  bench.accept(["CORRECT t1 duck 2027-02-22T09:00:00Z"])
  expect bench.send("NEXT candle") == "OK none"
}
