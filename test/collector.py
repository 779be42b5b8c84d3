"""A plain reader and collector of snapshots, which shares nothing with the program that it checks."""
import json


class Heap:
    def __init__(self, path):
        with open(path) as file:
            data = json.load(file)
        meta = data["snapshot"]["meta"]
        fields, width = meta["node_fields"], len(meta["node_fields"])
        column = lambda name: data["nodes"][fields.index(name)::width]
        self.strings = data["strings"]
        self.kinds = [meta["node_types"][0][kind] for kind in column("type")]
        self.names = [self.strings[name] for name in column("name")]
        self.ids, self.sizes = column("id"), column("self_size")
        self.holds = []
        edges = zip(*[iter(data["edges"])] * 3)
        for node_id, count in zip(self.ids, column("edge_count")):
            self.holds.append([])
            for _ in range(count):
                code, name, target = next(edges)
                kind = meta["edge_types"][0][code]
                from_table = kind == "internal" and self.strings[name].endswith(f"(table @{node_id})")
                if kind != "weak" and not from_table:
                    self.holds[-1].append(target // width)

    def reached(self, start, released=()):
        seen, todo = {start}, [start]
        while todo:
            for target in self.holds[todo.pop()]:
                if target not in seen and target not in released:
                    seen.add(target)
                    todo.append(target)
        return seen

    def roots(self):
        found = [0] + self.holds[0]
        for root in found:
            if self.kinds[root] == "synthetic":
                found += {n for n in self.holds[root] if self.kinds[n] == "synthetic"} - set(found)
        return set(found)

    def behavior(self, suspects):
        """What each root reaches, and the bytes that survive releasing each set of suspects."""
        reach = []
        for root in self.roots():
            seen = self.reached(root)
            reach.append((self.kinds[root], self.sizes[root], [s in seen for s in suspects]))
        surviving = []
        for choice in range(1 << len(suspects)):
            released = {s for bit, s in enumerate(suspects) if choice >> bit & 1}
            surviving.append(sum(self.sizes[node] for node in self.reached(0, released)))
        return sorted(reach), surviving, sum(self.sizes)
