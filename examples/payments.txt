begin
# v1 and v2 share an old runtime, which is freed only if both of them go.
release v1 3 app1
release v2 4 app2
release v3 2 app3
release v4 protected app4

object app1 10000 old-runtime fonts
object app2 12000 old-runtime fonts
object app3 40000 new-runtime fonts
object app4 41000 new-runtime fonts
object old-runtime 900000
object new-runtime 950000
object fonts 300000
object failed-upload 500
end
