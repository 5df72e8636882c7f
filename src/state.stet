// The stored data, and the rules that every change to it has to pass.
import json { Json }
import server/saved_state { Tx }
import server/store
import ./booklet { Booklet }
import ./item { Item }

pub type Desk = editorial | sales
pub Desk is Json

// The role, in server/members, of those who say who works at which desk.
pub const admin_role = 1

pub type State {
  pub desks: store.Table<Text, Desk> = store.Table(),  // by member id
  pub booklet: Booklet = Booklet(),
}

pub State is store.Tables

pub const database = saved_state.Database<State>.new()

pub State is saved_state.Stored {
  keeps_members = true

  // This runs after every change, whichever route made it. If a rule is broken, nothing is saved.
  fn rules(before: State, after: State, edit tx: Tx) {
    State { desks, booklet } = after  // A new field won't compile until it's listed here.

    by_admin = desks.all_changes(before.desks, (_, _, _) => tx.role >= admin_role)
    kept_by_admin = tx.keeps_rule("only an admin says who works at which desk", by_admin)
    proved require kept_by_admin

    desk = before.desks.get(tx.user_id)
    paper_by_editor = desk == :editorial or booklet.paper == before.booklet.paper
    kept_paper_by_editor = tx.keeps_rule("only an editor changes the paper", paper_by_editor)
    proved require kept_paper_by_editor

    features_by_editor = desk == :editorial or features(booklet) == features(before.booklet)
    kept_features_by_editor =
      tx.keeps_rule("only an editor changes or reorders features", features_by_editor)
    proved require kept_features_by_editor

    sold_by_sales = desk == :sales or advertisements(booklet) == advertisements(before.booklet)
    kept_sold_by_sales = tx.keeps_rule("only sales staff change advertisements", sold_by_sales)
    proved require kept_sold_by_sales

    moved_by_staff = desk is not none or booklet.items == before.booklet.items
    kept_moved_by_staff = tx.keeps_rule("only those with a desk move items", moved_by_staff)
    proved require kept_moved_by_staff
  }
}

fn features(booklet: Booklet) -> List<Item> { booklet.items.filter(each => each.kind is :feature) }

// This is a set because editors may reorder advertisements.
fn advertisements(booklet: Booklet) -> Set<Item> {
  Set.of(booklet.items.filter(each => each.kind is :advertisement))
}
