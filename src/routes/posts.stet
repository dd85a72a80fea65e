// Ordinary posts, which every reader of a brand sees.
import error
import json { Json }
import server/http { Created, Reply, Request, Response, SignedIn }
import server/verbs { Verbs }
import ../access
import ../names { Body, Title }
import ../paging { Paging }
import ../state { Post, database }

pub fn add_routes(edit router: http.Router<Text>) {
  router.write("POST /posts", add_post)
  router.read("GET /posts", list_posts)
  router.write("DELETE /posts/:id", remove_post)
}

const max_posts = 100_000

data NewPost is Json { title: Title, body: Body = "" }
data PostJson is Json { id: Text, title: Text, body: Text, posted_at: Moment }
data PostList is Json { posts: List<PostJson>, next: Text? }

fn post_json(id: Str, post: Post) -> PostJson {
  PostJson { id, title: post.title, body: post.body, posted_at: post.posted_at }
}

fn add_post(caller: SignedIn<Text>, request: Request, new: NewPost) -> Response {
  database.write(request, caller, (state, tx) => {
    viewer = access.writer_for(state, tx, :manager)
    if state.posts.count_under(viewer.brand()) >= max_posts {
      fail error.conflict("the brand has too many posts", code: "over_quota")
    }

    id = tx.new_id()
    post = Post { title: new.title, body: new.body, posted_at: tx.now }
    state.posts.insert(viewer.key(id), viewer.own(post))
    Created(post_json(id, post)).respond()
  })
}

fn list_posts(caller: SignedIn<Text>, request: Request, paging: Paging) -> PostList {
  database.read(request, state => {
    viewer = access.viewer_for(state, caller, [:manager])
    rows = state.posts.all().under(viewer.brand()).reversed()
    page = rows.page(paging.from, paging.limit, ((_, id), row) => post_json(id, viewer.open(row)))
    PostList { posts: page.items, next: page.next }
  })
}

fn remove_post(caller: SignedIn<Text>, request: Request, id: Str) -> Response {
  database.write(request, caller, (state, tx) => {
    viewer = access.writer_for(state, tx, :manager)
    if not state.posts.has(viewer.key(id)) { fail error.not_found() }
    state.posts.remove(viewer.key(id))
    http.empty(204)
  })
}
