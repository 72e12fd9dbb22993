# Builds a history in which every case has just Used up, so each follows all the decisions before it.
# Marta is the whole team, and her server has to be empty at first.


class History:
    def __init__(self, marta, title, summary=""):
        marta.call("factors/add", side="favorable", wording={"name": "Used up", "guidance": ""})
        facts = {"favorable": [1], "unfavorable": []}
        self.typed = {"title": title, "uf": "sp", "amount": "1.000,00", "summary": summary, "facts": facts}
        self.marta = marta

    def approve_one(self):
        self.marta.decide(self.marta.call("cases/open", typed=self.typed), "approve")

    # `decided` is how many decisions there are so far.
    def add_routine_cases(self, count, decided):
        for _ in range(count):
            number = self.marta.call("cases/open", typed=self.typed)
            ballot = {"number": number, "description": self.typed, "governing": list(range(1, decided + 1))}
            self.marta.call("votes/cast", seen=ballot, outcome="approve", reason="")

    # All but the first are closed as routine cases, which is quicker.
    def approve_many(self, count):
        self.approve_one()
        for decided in range(1, count, 100):
            self.add_routine_cases(min(100, count - decided), decided)
            self.marta.call("routine/close", ticks=all_ticks(self.marta.call("routine/list")), reason="")


# Each case follows those before it in the same go.
def all_ticks(agenda):
    numbers = [case["proposal"]["number"] for case in agenda["cases"]]
    return [{"proposal": case["proposal"], "alongside": numbers[:i]} for i, case in enumerate(agenda["cases"])]
