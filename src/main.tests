// These tests run the real main on a simulated network, disk and clock.
import server/scenarios { anonymous }

test "a route that no feed has mentioned has no notices" with scenarios {
  scenarios.run(main, () => {
    reply = anonymous().get("/routes/12/notices")
    expect reply.status() == 200 and reply.body == `{"notices":[]}`
  })
}
