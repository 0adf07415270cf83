import test_tabs { css }
import server/scenarios { day, wait }
import ./account { joined }
import ./main { play }
import ./scenes { lead, midway, small_service }

test "the overview has each service's stage, and my clocks with the nearest first"
    with scenarios, test_tabs {
  play(() => {
    scene = midway()
    cache = small_service(scene.search, "Cache")
    scene.mailer.lengthen(13)
    wait(day * 3)
    index = small_service(scene.search, "Old index")
    _ = small_service(scene.search, "Crawler")
    scene.search.client.send(cache.shutting_down())
    index.register(scene.billing, ["Read"])
    index.replace("Read")

    tab = scene.billing.client.open_tab("/")
    expect tab.texts(css("#my-clocks strong")) == ["Old index", "Mailer"]
    expect tab.texts(css("#my-clocks .badge")) == ["3 days left", "6 days left"]
    expect tab.texts(css("#services a")) == ["Crawler", "Mailer", "Old index", "Cache"]
    expect tab.texts(css("#services .badge"))
      == ["No teams yet", "Clocks held", "Counting down", "Shut down"]
    expect tab.texts(css(".moved > *")) == ["0 of 0", "1 of 4", "1 waiting", "0 of 1", "0 of 0"]
    expect tab.texts(css(".earliest"))
      == ["Mar 11, 2027", "No date yet", "Mar 11, 2027", "Done Mar 8, 2027"]
    tab.close()

    wait(day * 3)
    expect scene.search.client.open_tab("/").texts(css("#services .badge"))[2]
      == "Clear to shut down"
  })
}

test "only the owner owes a replacement, and a team that has moved has no clock"
    with scenarios, test_tabs {
  play(() => {
    scene = midway()
    cache = small_service(scene.mailer.owner, "Cache")
    cache.register(scene.billing, ["Read"])
    cache.register(scene.search, ["Read"])
    owner = scene.mailer.owner.client.open_tab("/")
    expect owner.texts(css("#owed strong, #owed small"))
      == ["Read", "Holds Billing and Search", "Bounces", "Holds Growth"]
    expect scene.support.client.open_tab("/").count(css("#owed, #my-clocks li")) == 0
  })
}

test "a newcomer is led to their team, which is told that they've asked" with scenarios, test_tabs {
  play(() => {
    scene = midway()
    tab = joined("ed").open_tab("/")
    for target in ["Find your team", "Billing", "Ask to join"] { tab.click(target) }
    expect scene.billing.client.open_tab("/").is_visible("1 person is asking to join Billing")
  })
}

test "a service that can go at any time sorts before one that has to wait"
    with scenarios, test_tabs {
  play(() => {
    (olga, ann) = (lead("olga", "Platform"), lead("ann", "Billing"))
    (cache, _) = (small_service(olga, "Cache"), small_service(olga, "Crawler"))
    wait(day * 3)
    cache.register(ann, ["Read"])
    cache.replace("Read")
    tab = ann.client.open_tab("/")
    tab.click(css("th button", text: "Earliest shutdown"))
    expect tab.texts(css(".earliest")) == ["Any time", "Mar 7, 2027"]
  })
}

// These are in order of time.
table Prospect | shown_as: Str {
  gone         | "Done Mar 4, 2027"
  clear        | "Any time"
  soon         | "Mar 7, 2027"
  announced    | "Mar 21, 2027"
  later        | "Apr 13, 2027"
  held         | "No date yet"
}

type Prospects = List<Prospect> where 2 <= it.size <= 6

test "any services sort by when they can be shut down" (prospects: Prospects)
    with scenarios, test_tabs {
  set_time_limit(2m)
  play(() => {
    (olga, ann) = (lead("olga", "Platform"), lead("ann", "Billing"))
    services = List.filled_by(prospects.size, i => small_service(olga, "Service {i}"))
    wait(day * 3, jumps: 2)
    for i, prospect in prospects {
      service = services[i]
      if prospect is :announced { service.lengthen(20) }
      if prospect is :soon | :later | :held { service.register(ann, ["Read"]) }
      if prospect is :soon | :later { service.replace("Read") }
      if prospect is :later { service.lengthen(40) }
      if prospect is :gone { olga.client.send(service.shutting_down()) }
    }

    tab = ann.client.open_tab("/")
    tab.click(css("th button", text: "Earliest shutdown"))
    expect tab.texts(css(".earliest"))
      == prospects.sorted_by(it => Int(it)).map(it => Text(it.shown_as))
  })
}
